// Describes a set of devices in fewer pieces than a survey cut it into.
import ./coverage { Coverage, Device, Span, all_dates, all_versions }
import ./names { Names }

pub spec fn hold(areas: [Coverage], device: Device) -> Bool {
  any area in areas { area.holds(device) }
}

pub spec fn have_same_devices(a: [Coverage], b: [Coverage]) -> Bool {
  every device: Device { hold(a, device) == hold(b, device) }
}

type Axis = versions | made | regions | models

// Two areas can be joined along an axis if this makes them the same.
fn ignoring(area: Coverage, axis: Axis) -> Coverage {
  match axis {
    :versions => Coverage { ..area, versions: all_versions }
    :made => Coverage { ..area, made: all_dates }
    :regions => Coverage { ..area, regions: names.all() }
    :models => Coverage { ..area, models: names.all() }
  }
}

fn join_spans(a: Span, b: Span) -> Span? {
  if a.before == b.from { Span { from: a.from, before: b.before } } else { none }
}

fn join(a: Coverage, b: Coverage, axis: Axis) -> Coverage? {
  claim if result is some(both) {
    every device: Device { both.holds(device) == (a.holds(device) or b.holds(device)) }
  }

  if ignoring(a, axis) != ignoring(b, axis) { return none }
  match axis {
    :versions => Coverage { ..a, versions: try join_spans(a.versions, b.versions) }
    :made => Coverage { ..a, made: try join_spans(a.made, b.made) }
    :regions => Coverage { ..a, regions: a.regions.union(b.regions) }
    :models => Coverage { ..a, models: a.models.union(b.models) }
  }
}

// Joins each area to at most one neighbor. Gathering a long run into one area, an item at a time,
// would copy its growing list of names at every step.
fn join_pairs(areas: [Coverage], axis: Axis) -> List<Coverage> {
  claim have_same_devices(result, areas)

  var joined = List<Coverage>(), at = 0
  while at < areas.size {
    if at + 1 < areas.size and join(areas[at], areas[at + 1], axis) is some(both) {
      joined.push(both)
      at += 2
    } else {
      joined.push(areas[at])
      at += 1
    }
  }

  joined
}

type NamesKey = (Bool, [Text])

fn names_key(allowed: Names) -> NamesKey { (allowed is :except(_), allowed.listed()) }

fn sort_key(area: Coverage) -> (NamesKey, NamesKey, [Int; 4]) {
  edges = [area.made.from, area.made.before, area.versions.from, area.versions.before]
  (names_key(area.models), names_key(area.regions), edges)
}

fn merge_along(areas: [Coverage], axis: Axis) -> List<Coverage> {
  claim have_same_devices(result, areas)

  var keyed = areas.map(area => (ignoring(area, axis), area))
  keyed.sort_by(((rest, area)) => (sort_key(rest), sort_key(area)))

  var merged = keyed.map(((_, area)) => area)
  loop {
    invariant have_same_devices(merged, areas)

    count = merged.size
    merged = join_pairs(merged, axis)
    if merged.size == count { return merged }
  }
}

// Describes the same devices in as few areas as it can find, which isn't always the fewest
// possible. If the areas don't overlap, as with gaps, then nor do the result's, and no two of those
// could be joined. The pieces of a sold tie may overlap, and then some of the result's may too.
pub fn merge(areas: [Coverage]) -> List<Coverage> {
  claim have_same_devices(result, areas)

  var merged = copy areas
  loop {
    count = merged.size
    for axis in Axis.all { merged = merge_along(merged, axis) }
    if merged.size == count { return merged.sorted_by(area => sort_key(area)) }
  }
}
