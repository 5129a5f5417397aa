// Cutting a set of devices in two. Any cut gives a survey the right answer, so the choice of one
// only decides how long it takes and how many pieces it ends with.
import ./coverage { Coverage, Device, Span }
import ./names { Names }
import ./ranking { Listing }

type Cut = models(Names) | regions(Names) | made(Int) | version(Int)

pub spec fn are_halves(a: Coverage, b: Coverage, whole: Coverage) -> Bool {
  every device: Device { whole.holds(device) == (a.holds(device) or b.holds(device)) }
}

fn split_names(whole: Names, by: Names) -> (Names, Names)? {
  (inside, outside) = (whole.intersection(by), whole.intersection(by.complement()))
  if inside.is_empty() or outside.is_empty() { none } else { (inside, outside) }
}

fn split_span(whole: Span, at: Int) -> (Span, Span)? {
  if not (whole.from < at < whole.before) { return none }
  (Span { from: whole.from, before: at }, Span { from: at, before: whole.before })
}

// Returns none if the cut would leave all the devices on one side.
fn split(area: Coverage, cut: Cut) -> (Coverage, Coverage)? {
  claim if result is some((a, b)) { are_halves(a, b, area) }

  match cut {
    :models(by) => {
      (a, b) = try split_names(area.models, by)
      (Coverage { ..area, models: a }, Coverage { ..area, models: b })
    }
    :regions(by) => {
      (a, b) = try split_names(area.regions, by)
      (Coverage { ..area, regions: a }, Coverage { ..area, regions: b })
    }
    :made(at) => {
      (a, b) = try split_span(area.made, at)
      (Coverage { ..area, made: a }, Coverage { ..area, made: b })
    }
    :version(at) => {
      (a, b) = try split_span(area.versions, at)
      (Coverage { ..area, versions: a }, Coverage { ..area, versions: b })
    }
  }
}

fn edges_of(manual: Coverage) -> List<Cut> {
  [
    :models(manual.models),
    :regions(manual.regions),
    :made(manual.made.from),
    :made(manual.made.before),
    :version(manual.versions.from),
    :version(manual.versions.before),
  ]
}

// Guesses how much work is left in a half. Squaring favors a cut that shares the manuals evenly.
fn work_in(half: Coverage, manuals: [Listing]) -> Int {
  manuals.count(manual => manual.coverage.overlaps(half)).pow(2)
}

// Cuts an area in two, given the manuals that cover some of it but not all.
pub fn halve(area: Coverage, crossing: [Listing]) -> (Coverage, Coverage) {
  require not crossing.is_empty()
  claim are_halves(result.0, result.1, area)

  edges_of(crossing[crossing.size / 2].coverage.value)
      .filter_map(cut => split(area, cut))
      .min_by(((a, b)) => work_in(a, crossing) + work_in(b, crossing))
    else panic("a manual that covers part of an area has an edge inside it")
}
