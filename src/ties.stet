// Whether a change to the library would leave a device with two equally good manuals. A change
// only affects the devices that the added or removed manual covers, so only those are surveyed.
import ./catalog { Catalog }
import ./coverage { Coverage, Device }
import ./ranking { Listing, is_best }
import ./survey

pub data Tie { device: Device, first: Listing, second: Listing }

pub spec fn Tie.is_real_in(self, library: [Listing]) -> Bool {
  @first != @second and is_best(library, @first, @device) and is_best(library, @second, @device)
}

pub spec fn has_no_ties(library: [Listing]) -> Bool {
  every tie: Tie { not tie.is_real_in(library) }
}

pub spec fn without(library: [Listing], removed: Listing) -> [Listing] {
  library.filter(manual => manual != removed)
}

// A change to the published manuals. A replacement has both parts, and is judged as a whole, since
// it may be safe when neither part would be on its own.
pub data Change { added: Listing? = none, removed: Listing? = none }

pub spec fn Change.leaves(self, library: [Listing]) -> [Listing] {
  kept = if @removed is some(manual) { without(library, manual) } else { library }
  if @added is some(manual) { kept + [manual] } else { kept }
}

spec fn has_no_ties_in(library: [Listing], areas: [Coverage], among: Catalog) -> Bool {
  every area in areas {
    every tie: Tie {
      not (area.holds(tie.device) and among.holds(tie.device) and tie.is_real_in(library))
    }
  }
}

fn find_among(library: [Listing], areas: [Coverage], among: Catalog) -> Tie? {
  claim if result is some(tie) {
    tie.is_real_in(library) and among.holds(tie.device)
  } else {
    has_no_ties_in(library, areas, among)
  }

  for area in areas {
    cells = survey.cells(library, area, among, :examples)
    cell = cells.first_where(cell => cell.best.size > 1) else continue
    return Tie { device: cell.area.example(), first: cell.best[0], second: cell.best[1] }
  }

  none
}

// Finds a tie on any device, and on one that was sold if it can.
fn find_in(library: [Listing], areas: [Coverage], sold: Catalog) -> Tie? {
  claim if result is some(tie) {
    tie.is_real_in(library) and (sold.holds(tie.device) or has_no_ties_in(library, areas, sold))
  } else {
    every area in areas {
      every tie: Tie { not (area.holds(tie.device) and tie.is_real_in(library)) }
    }
  }

  tie = try find_among(library, areas, catalog.of_everything())
  if sold.has(tie.device) { tie } else { find_among(library, areas, sold) else tie }
}

// A tie that's found is real, and is on a sold device if the change has given any of those a tie.
// If none is found, the change hasn't made one.
pub spec fn is_verdict(found: Tie?, before: [Listing], after: [Listing], sold: Catalog) -> Bool {
  if found is some(tie) {
    tie.is_real_in(after)
      and (sold.holds(tie.device)
        or not has_no_ties(before)
        or every other: Tie { not (sold.holds(other.device) and other.is_real_in(after)) })
  } else {
    has_no_ties(after) or not has_no_ties(before)
  }
}

// The library as it would be after a change, and a tie that the change would give it.
pub data Outcome { library: List<Listing>, tie: Tie? }

pub fn Change.outcome(self, library: [Listing], sold: Catalog) -> Outcome {
  claim result.library == @leaves(library)
  claim is_verdict(result.tie, library, @leaves(library), sold)

  var changed = library.filter(manual => @removed != manual)
  if @added is some(manual) { changed.push(manual) }

  affected = [@added, @removed].filter_map(manual => manual?.coverage.value)
  tie = find_in(changed, affected, sold)
  Outcome { library: changed, tie }
}
