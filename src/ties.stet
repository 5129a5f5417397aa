// Whether a change to the library would leave a device with two equally good manuals. A change
// only affects the devices that the added or removed manual covers, so only those are surveyed.
import ./coverage { Coverage, Device }
import ./ranking { Listing, is_best }
import ./survey

pub data Tie { device: Device, first: Listing, second: Listing }

pub spec fn Tie.is_real_in(self, library: [Listing]) -> Bool {
  @first != @second and is_best(library, @first, @device) and is_best(library, @second, @device)
}

pub spec fn has_no_ties(library: [Listing]) -> Bool {
  every tie: Tie { not tie.is_real_in(library) }
}

pub spec fn without(library: [Listing], removed: Listing) -> [Listing] {
  library.filter(manual => manual != removed)
}

fn find_in(library: [Listing], area: Coverage) -> Tie? {
  claim if result is some(tie) {
    tie.is_real_in(library)
  } else {
    every tie: Tie { not (area.holds(tie.device) and tie.is_real_in(library)) }
  }

  cells = survey.cells(library, area)
  cell = try cells.first_where(cell => cell.best.size > 1)
  Tie { device: cell.area.example(), first: cell.best[0], second: cell.best[1] }
}

// A tie that's found is real, and if none is, the change hasn't made one.
pub spec fn is_verdict(found: Tie?, before: [Listing], after: [Listing]) -> Bool {
  if found is some(tie) {
    tie.is_real_in(after)
  } else {
    has_no_ties(after) or not has_no_ties(before)
  }
}

pub fn after_adding(library: [Listing], added: Listing) -> Tie? {
  claim is_verdict(result, library, library + [added])

  find_in(library + [added], added.coverage.value)
}

pub fn after_removing(library: [Listing], removed: Listing) -> Tie? {
  claim is_verdict(result, library, without(library, removed))

  find_in(library.filter(manual => manual != removed), removed.coverage.value)
}

// A swap may be safe when neither of its halves would be on its own.
pub fn after_replacing(library: [Listing], removed: Listing, added: Listing) -> Tie? {
  claim is_verdict(result, library, without(library, removed) + [added])

  changed = library.filter(manual => manual != removed) + [added]
  find_in(changed, added.coverage.value) else find_in(changed, removed.coverage.value)
}
