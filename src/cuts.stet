// Cutting a set of devices in two. Any cut gives a survey the right answer, so the choice of one
// only decides how long it takes and how many pieces it ends with.
import ./coverage { Coverage, Device, Span, all_dates, all_versions, lies_inside, share_a_device }
import ./names { Names }

type Cut = models(Names) | regions(Names) | made(Int) | version(Int)

pub spec fn are_halves(a: Coverage, b: Coverage, whole: Coverage) -> Bool {
  not share_a_device(a, b)
    and every device: Device { whole.holds(device) == (a.holds(device) or b.holds(device)) }
}

// The manual covers some of the area's devices, but not all.
pub spec fn crosses(manual: Coverage, area: Coverage) -> Bool {
  share_a_device(manual, area) and not lies_inside(area, manual)
}

fn split_names(whole: Names, by: Names) -> (Names, Names)? {
  if whole.is_inside(by) or not whole.overlaps(by) { return none }
  (whole.intersection(by), whole.intersection(by.complement()))
}

fn split_span(whole: Span, at: Int) -> (Span, Span)? {
  if not (whole.from < at < whole.before) { return none }
  (Span { from: whole.from, before: at }, Span { from: at, before: whole.before })
}

spec fn divides(cut: Cut, area: Coverage) -> Bool {
  match cut {
    :models(by) => area.models.overlaps(by) and not area.models.is_inside(by)
    :regions(by) => area.regions.overlaps(by) and not area.regions.is_inside(by)
    :made(at) => area.made.from < at < area.made.before
    :version(at) => area.versions.from < at < area.versions.before
  }
}

// Returns none if the cut would leave all the devices on one side.
fn split(area: Coverage, cut: Cut) -> (Coverage, Coverage)? {
  claim (result is not none) == divides(cut, area)
  claim if result is some((a, b)) { are_halves(a, b, area) }

  match cut {
    :models(by) => {
      (a, b) = try split_names(area.models, by)
      (Coverage { ..area, models: a }, Coverage { ..area, models: b })
    }
    :regions(by) => {
      (a, b) = try split_names(area.regions, by)
      (Coverage { ..area, regions: a }, Coverage { ..area, regions: b })
    }
    :made(at) => {
      (a, b) = try split_span(area.made, at)
      (Coverage { ..area, made: a }, Coverage { ..area, made: b })
    }
    :version(at) => {
      (a, b) = try split_span(area.versions, at)
      (Coverage { ..area, versions: a }, Coverage { ..area, versions: b })
    }
  }
}

fn edges_of(manual: Coverage) -> List<Cut> {
  [
    :models(manual.models),
    :regions(manual.regions),
    :made(manual.made.from),
    :made(manual.made.before),
    :version(manual.versions.from),
    :version(manual.versions.before),
  ]
}

proof fn an_edge_divides(manual: Coverage, area: Coverage) {
  require crosses(manual, area)
  claim any cut in edges_of(manual) { divides(cut, area) }
}

// The names that about half of the manuals list. Those that one manual is the first to list stay
// together and count as one, so that a large family of models doesn't outweigh many small ones.
fn half_of_names(area: Names, conditions: [Names]) -> Names {
  var met = Set<Text>(), family_starts = List<Size>()
  for condition in conditions.sorted_by(each => each.listed().size) {
    invariant every earlier in family_starts { earlier <= met.size }

    start = met.size
    for name in condition.listed() {
      if not met.has(name) and area.has(name) { met.add(name) }
    }

    if met.size > start { family_starts.push(start) }
  }

  middle = if family_starts.is_empty() { 0 } else { family_starts[family_starts.size / 2] }
  :only(Frozen.of(names.list_of(met.keys()[..middle])))
}

const sample_size = 16

fn sample_of(manuals: [Frozen<Coverage>]) -> List<read Coverage> {
  claim result.size <= sample_size

  var sample = List<read Coverage>()
  count = min(manuals.size, sample_size)
  for at in 0..count { sample.push(manuals[at * manuals.size / count].value) }

  sample
}

// Guesses how much work a cut leaves. Squaring favors one that shares the manuals evenly.
fn work_after(halves: (Coverage, Coverage), sample: [read Coverage]) -> Int {
  require sample.size <= sample_size

  sample.count(manual => manual.overlaps(halves.0)).pow(2)
    + sample.count(manual => manual.overlaps(halves.1)).pow(2)
}

// A cut is even enough if it leaves no more work than this. One that shares the sample equally
// leaves half of its square, and one that only peels off a manual leaves nearly all of it.
const even_enough_work = sample_size * sample_size * 3 / 4

// Cuts an area along whichever edge seems to share the manuals most evenly between the halves.
fn halve_evenly(area: Coverage, crossing: [Frozen<Coverage>]) -> (Coverage, Coverage) {
  require not crossing.is_empty()
  proved require every manual in crossing { crosses(manual.value, area) }
  claim are_halves(result.0, result.1, area)
  claim never panics

  // A manual for all of the area's models would be on both sides of every cut between models, and
  // be surveyed again for each. So the edges of those are used first.
  general = crossing.filter(manual => area.models.is_inside(manual.models))
  guide = if general.is_empty() { crossing[crossing.size / 2] } else { general[general.size / 2] }

  proof an_edge_divides(guide.value, area)
  sample = sample_of(crossing)
  var best = edges_of(guide.value)
      .filter_map(cut => split(area, cut))
      .min_by(halves => work_after(halves, sample))
    else panic("a manual that covers part of an area has an edge inside it")

  is_even_enough = work_after(best, sample) <= even_enough_work
  if crossing.size <= sample_size or is_even_enough { return best }

  // If each manual has models of its own, cuts along edges only peel off one manual at a time.
  var others: List<Cut> = [
    :regions(half_of_names(area.regions, crossing.map(manual => manual.regions))),
  ]
  if general.is_empty() {
    others.push(:models(half_of_names(area.models, crossing.map(manual => manual.models))))
  }

  for cut in others {
    halves = split(area, cut) else continue
    if work_after(halves, sample) < work_after(best, sample) { best = halves }
  }

  best
}

fn has_all_names(manual: Coverage, area: Coverage) -> Bool {
  area.models.is_inside(manual.models) and area.regions.is_inside(manual.regions)
}

// The same models and regions, with any date and any version.
fn names_alone(manual: Coverage) -> Coverage {
  claim lies_inside(manual, result)
  claim result.models == manual.models and result.regions == manual.regions

  Coverage { ..manual, made: all_dates, versions: all_versions }
}

// The same models, in any region, with any date and any version.
fn models_alone(manual: Coverage) -> Coverage {
  claim lies_inside(manual, result) and result.models == manual.models

  Coverage { ..coverage.everything(), models: manual.models }
}

// Which edges an area is cut along first.
pub type Order =
  // Whichever shares the manuals most evenly.
  | any_edge
  // A range of dates or versions is only cut for a manual that has all of the area's models and
  // regions. Otherwise a product would be cut at the edges of thousands that don't apply to it.
  | names_first
  // The same, and regions are only cut if a manual has all of the area's models. Mixing those two
  // kinds of cut would leave a product in a piece for each pair of them.
  | models_first

// For cutting by names first. Returns the manuals whose edges the next cut may follow, widened to
// leave out any edges that have to wait.
fn guides(
  area: Coverage,
  crossing: [Frozen<Coverage>],
  models_first: Bool,
) -> List<Frozen<Coverage>> {
  proved require every manual in crossing { crosses(manual.value, area) }
  claim every guide in result { crosses(guide.value, area) }
  claim result.is_empty() == crossing.is_empty()

  if models_first and not crossing.any(manual => area.models.is_inside(manual.models)) {
    widened = crossing.map(manual => Frozen.of(models_alone(manual.value)))
    prove every manual in widened { not area.is_inside(manual.value) }
    return widened
  }

  general = crossing.filter(manual => has_all_names(manual.value, area))
  if not general.is_empty() { return general }

  widened = crossing.map(manual => Frozen.of(names_alone(manual.value)))
  prove every manual in widened { not area.is_inside(manual.value) }
  widened
}

// Cuts an area in two, given the manuals that cover some of it but not all.
pub fn halve(area: Coverage, crossing: [Frozen<Coverage>], order: Order) -> (Coverage, Coverage) {
  require not crossing.is_empty()
  proved require every manual in crossing { crosses(manual.value, area) }
  claim are_halves(result.0, result.1, area)
  claim never panics

  if order is :any_edge { return halve_evenly(area, crossing) }
  halve_evenly(area, guides(area, crossing, models_first: order is :models_first))
}

// Models count as few if more than this many regions are listed for each.
const regions_per_model = 4

// Whether cutting between models would leave these in far fewer pieces than cutting between
// regions.
pub fn have_few_models(areas: [Frozen<Coverage>]) -> Bool {
  regions_per_model * areas.sum(area => i128(area.models.listed().size))
    < areas.sum(area => i128(area.regions.listed().size))
}
