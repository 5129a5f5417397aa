// Finds the best manuals for every device in an area at once. Ties, gaps and unreachable manuals
// are all read from the result.
import ./catalog { Catalog }
import ./coverage { Coverage, Device, lies_inside }
import ./cuts
import ./ranking { Listing, beats, is_best }
import ./tidying { Wanted }

// Devices that all have the same best manuals.
pub data Cell { area: Coverage, best: List<Listing> }

// The devices that a survey has to return in full. Of the others it may return just examples, since
// cutting every cell into products could multiply the library's size by the catalog's.
pub type Focus = everything | gaps | tied_with(Listing) | examples

pub fn Focus.wants(self, best: [Listing]) -> Bool {
  match self {
    :everything => true
    :gaps => best.is_empty()
    :tied_with(manual) => best.size > 1 and best.has(manual)
    :examples => false
  }
}

spec fn Focus.asks_for(self, library: [Listing], device: Device) -> Bool {
  match self {
    :everything => true
    :gaps => not any manual in library { manual.coverage.holds(device) }
    :tied_with(manual) => {
      is_best(library, manual, device)
        and any rival: Listing { rival != manual and is_best(library, rival, device) }
    }
    :examples => false
  }
}

// Whether it may want part of an area, given the best of the manuals that cover all of it.
fn Focus.may_want(self, best: [Listing]) -> Bool {
  if self is :tied_with(manual) { best.has(manual) } else { @wants(best) }
}

// Devices that are still to be surveyed, with the manuals that may be best for one of them and the
// products that may have one.
data Patch { area: Coverage, candidates: List<Listing>, among: Frozen<Catalog> }

spec fn has_no_repeats(manuals: [Listing]) -> Bool {
  every j in 0..manuals.size {
    every i in 0..j { manuals[i] != manuals[j] }
  }
}

pub spec fn Cell.is_right_for(self, library: [Listing], device: Device) -> Bool {
  (every manual: Listing { @best.has(manual) == is_best(library, manual, device) })
    and @best.is_empty() == not any manual in library { manual.coverage.holds(device) }
}

pub spec fn Cell.is_right(self, library: [Listing]) -> Bool {
  has_no_repeats(@best) and every device: Device {
    if @area.holds(device) { @is_right_for(library, device) }
  }
}

// The cell has the device, or else has an example with the same best manuals, and that's enough.
pub spec fn Cell.stands_for(self, device: Device, library: [Listing], focus: Focus) -> Bool {
  @area.holds(device) or (not focus.wants(@best) and @is_right_for(library, device))
}

// A manual for the device is only left out of the candidates if one of them overrides it.
spec fn suffice(candidates: [Listing], library: [Listing], device: Device) -> Bool {
  (every candidate in candidates { library.has(candidate) }) and every manual in library {
    if manual.coverage.holds(device) {
      candidates.has(manual)
        or any other in candidates { other.coverage.holds(device) and beats(other, manual) }
    }
  }
}

spec fn suffice_in(area: Coverage, candidates: [Listing], library: [Listing]) -> Bool {
  every device: Device {
    if area.holds(device) { suffice(candidates, library, device) }
  }
}

spec fn are_rivals_for(area: Coverage, manuals: [Listing]) -> Bool {
  has_no_repeats(manuals) and every manual in manuals {
    lies_inside(area, manual.coverage.value) and every other in manuals { not beats(other, manual) }
  }
}

// Returns the best of the candidates that cover the whole patch, and those that cover part of it.
fn Patch.narrow(self) -> (List<Listing>, List<Listing>) {
  claim are_rivals_for(@area, result.0)
  claim every manual in result.1 { cuts.crosses(manual.coverage.value, @area) }
  claim suffice_in(@area, result.1 + result.0, @candidates)

  var covering = List<Listing>(), crossing = List<Listing>()
  for at, manual in @candidates {
    invariant every kept in covering {
      @candidates.has(kept) and lies_inside(@area, kept.coverage.value)
    }

    invariant every kept in crossing {
      @candidates.has(kept) and cuts.crosses(kept.coverage.value, @area)
    }

    invariant every seen in @candidates[..at] {
      covering.has(seen)
        or crossing.has(seen)
        or every device: Device { not (seen.coverage.holds(device) and @area.holds(device)) }
    }

    if not manual.coverage.overlaps(@area) { continue }
    if @area.is_inside(manual.coverage.value) {
      covering.push(manual)
    } else {
      crossing.push(manual)
    }
  }

  (ranking.innermost(covering), crossing)
}

// Products are sifted once at most one in `sift_ratio` of the first few is near the patch.
const products_to_try = 16
const sift_ratio = 4

// Returns products that have the patch's sold devices. Sifting them after every cut would be slow,
// so it waits until few of them have any.
fn Patch.products(self) -> Frozen<Catalog> {
  tried = @among.products.first_items(products_to_try)
  near_count = tried.count(product => product.overlaps(@area))
  if near_count * sift_ratio > tried.size { @among } else { Frozen.of(@among.near(@area)) }
}

// Chooses how to cut the patch, given a product that has some of it.
fn Patch.cut_order(
  self,
  product: Coverage,
  may_be_wanted: Bool,
  has_few_models: Bool,
) -> cuts.Order {
  // If only examples are needed, or one product has the whole patch, its pieces won't be cut into
  // products. Then even cuts are best, since they end the search soonest.
  if not may_be_wanted or @area.is_inside(product) { return :any_edge }

  // Otherwise each cut through a product adds a part to the answer, so it starts with the cuts that
  // go through the fewest.
  if has_few_models { :models_first } else { :names_first }
}

// A cell that's wanted in full, with the products that it's still to be cut into.
data Plot { cell: Cell, among: Frozen<Catalog> }

spec fn Plot.holds(self, device: Device) -> Bool {
  @cell.area.holds(device) and @among.holds(device)
}

fn Plot.parts(self) -> List<Cell> {
  claim every cell in result { cell.best == @cell.best }
  claim every device: Device {
    (any cell in result { cell.area.holds(device) }) == @holds(device)
  }

  @among.parts_of(@cell.area).map(part => Cell { area: part, best: @cell.best })
}

// The cells are right, and have no device but the area's sold ones.
spec fn are_sound(found: [Cell], library: [Listing], area: Coverage, among: Catalog) -> Bool {
  every cell in found {
    cell.is_right(library) and every device: Device {
      if cell.area.holds(device) { area.holds(device) and among.holds(device) }
    }
  }
}

// The plots are right, and have just the area's sold devices that the focus asks for.
spec fn are_plots_of(
  plots: [Plot],
  library: [Listing],
  area: Coverage,
  among: Catalog,
  focus: Focus,
) -> Bool {
  (every plot in plots { plot.cell.is_right(library) }) and every device: Device {
    (any plot in plots { plot.holds(device) })
      == (area.holds(device) and among.holds(device) and focus.asks_for(library, device))
  }
}

// Halves the area again and again, until no manual's edge crosses any piece that has a sold device.
// Returns the pieces that are wanted, and an example from each of the others.
fn divide(
  library: [Listing],
  area: Coverage,
  among: Catalog,
  focus: Focus,
) -> (List<Plot>, List<Cell>) {
  claim are_plots_of(result.0, library, area, among, focus)
  claim are_sound(result.1, library, area, among)
  claim every device: Device {
    if area.holds(device) and among.holds(device) and not focus.asks_for(library, device) {
      any cell in result.1 { cell.stands_for(device, library, focus) }
    }
  }

  has_few_models = cuts.have_few_models(library.map(manual => manual.coverage) + among.products)
  var plots = List<Plot>(), examples = List<Cell>()
  var waiting: List<Patch> = [Patch { area, candidates: library, among: Frozen.of(among) }]
  while waiting.pop() is some(patch) {
    // Finished cells are right, no patch has lost a manual or a product that it needs, and no
    // device is missed.
    invariant are_sound(examples, library, area, among)
    invariant every plot in plots { plot.cell.is_right(library) }
    invariant every plot in plots {
      every device: Device {
        if plot.holds(device) {
          area.holds(device) and among.holds(device) and focus.asks_for(library, device)
        }
      }
    }

    invariant every next in waiting { suffice_in(next.area, next.candidates, library) }
    invariant every next in waiting {
      every device: Device {
        if next.area.holds(device) {
          area.holds(device) and next.among.holds(device) == among.holds(device)
        }
      }
    }

    invariant every device: Device {
      if area.holds(device) and among.holds(device) {
        (any next in waiting { next.area.holds(device) })
          or if focus.asks_for(library, device) {
            any plot in plots { plot.holds(device) }
          } else {
            any cell in examples { cell.stands_for(device, library, focus) }
          }
      }
    }

    nearby = patch.products()
    product = nearby.products.first_where(each => each.overlaps(patch.area)) else continue
    (best, crossing) = patch.narrow()
    proof narrowing_twice(patch.area, crossing + best, patch.candidates, library)
    if crossing.is_empty() {
      proof rivals_are_best(Cell { area: patch.area, best }, library)
      proof a_cell_is_wanted_whole(Cell { area: patch.area, best }, library, focus)
      if focus.wants(best) {
        plots.push(Plot { cell: Cell { area: patch.area, best }, among: nearby })
      } else {
        examples.push(Cell { area: patch.area.intersection(product.value), best })
      }
    } else {
      order = patch.cut_order(product.value, focus.may_want(best), has_few_models)
      (a, b) = cuts.halve(patch.area, crossing.map(manual => manual.coverage), order)
      candidates = crossing + best
      waiting.push(Patch { area: b, candidates, among: nearby })
      waiting.push(Patch { area: a, candidates, among: nearby })
    }
  }

  (plots, examples)
}

// About as many parts as a request has memory for.
const most_parts = 500_000

// How many parts the plots would be cut into. It stops at `most_parts`, since counting them all
// could multiply the library's size by the catalog's.
fn part_count(plots: [Plot]) -> Int {
  claim 0 <= result <= most_parts

  var count = 0
  for plot in plots {
    count += plot.among.near(plot.cell.area).products.size
    if count >= most_parts { return most_parts }
  }

  count
}

const parts_per_cut = 2          // A cut takes about as long as making this many parts.
const free_cuts_per_product = 4  // This many are worth trying, however short the answer is.

// Finds the plots again, with products that don't overlap. Tidying those once for all the plots is
// much quicker than doing it for each, if the plots have the same products. Returns none if the
// plots should stay as they are.
fn with_tidy_products(
  plots: [Plot],
  library: [Listing],
  area: Coverage,
  among: Catalog,
  focus: Focus,
) -> List<Plot>? {
  proved require are_plots_of(plots, library, area, among, focus)
  claim if result is some(found) { are_plots_of(found, library, area, among, focus) }

  nearby = among.near(area)
  if plots.is_empty() or nearby.products.size <= 1 { return none }

  // Gaps mustn't overlap, so they're tidied whatever it takes. Ties may, so they're only tidied if
  // that makes the answer no longer, and is about as quick as using the products as they are.
  size_to_beat = if focus is :tied_with(_) { some(part_count(plots)) } else { none }
  max_cuts =
    size_to_beat.map(size => size / parts_per_cut + free_cuts_per_product * nearby.products.size)

  wanted = Wanted { areas: plots.map(plot => Frozen.of(plot.cell.area)) }
  tidy_products = try tidying.tidy(nearby, area, wanted, max_cuts)
  (found, _) = divide(library, area, tidy_products, focus)
  if size_to_beat is some(size) and part_count(found) > size { none } else { found }
}

// Surveys the area's devices that are `among` a catalog's. Only the cells of a tie may overlap.
pub fn cells(
  library: [Listing],
  area: Coverage,
  among: Catalog = catalog.of_everything(),
  focus: Focus = :everything,
) -> List<Cell> {
  claim every cell in result { cell.is_right(library) }
  claim every cell in result {
    every device: Device {
      if cell.area.holds(device) { area.holds(device) and among.holds(device) }
    }
  }

  claim every device: Device {
    if area.holds(device) and among.holds(device) {
      any cell in result { cell.stands_for(device, library, focus) }
    }
  }

  claim never panics

  (rough, examples) = divide(library, area, among, focus)
  plots = with_tidy_products(rough, library, area, among, focus) else rough
  examples + plots.flat_map(plot => plot.parts())
}

// These are in the units of `effort`.
const effort_if_overlapping = 100
const effort_if_apart = 1

// Tidying the products is about as much work as cutting this many manuals into them.
const manuals_like_tidying = 10

fn name_count(area: Coverage) -> Int { area.models.listed().size + area.regions.listed().size }

// One that overlaps the area is compared again after every cut, and any other is compared just
// once.
fn effort_for(other: Coverage, area: Coverage) -> Int {
  (ours, theirs) = (name_count(area), name_count(other))
  if other.overlaps(area) {
    effort_if_overlapping + ours + theirs
  } else {
    effort_if_apart + min(ours, theirs)
  }
}

// Guesses how much work `cells` would do, where comparing one name counts as 1.
pub fn effort(library: [Listing], area: Coverage, among: Catalog) -> Int {
  for_manuals = library.sum(manual => effort_for(manual.coverage.value, area))
  if among.products.any(product => area.is_inside(product.value)) { return for_manuals }

  // Each manual's part of the area may be cut into the products.
  parts = manuals_like_tidying + library.count(manual => manual.coverage.overlaps(area))
  for_manuals + among.products.sum(product => {
    effort_for(product.value, area) * if product.overlaps(area) { parts } else { 1 }
  })
}

proof fn narrowing_twice(area: Coverage, few: [Listing], more: [Listing], library: [Listing]) {
  require suffice_in(area, few, more), suffice_in(area, more, library)
  claim suffice_in(area, few, library)
}

proof fn rivals_are_best(cell: Cell, library: [Listing]) {
  require are_rivals_for(cell.area, cell.best), suffice_in(cell.area, cell.best, library)
  claim cell.is_right(library)
}

proof fn a_cell_is_wanted_whole(cell: Cell, library: [Listing], focus: Focus) {
  require cell.is_right(library)
  claim every device: Device {
    if cell.area.holds(device) { focus.asks_for(library, device) == focus.wants(cell.best) }
  }
}
