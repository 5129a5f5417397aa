// Whether a change to the library would leave a device with two equally good manuals. A change
// only affects the devices that the added or removed manual covers, so only those are surveyed.
import ./coverage { Coverage, Device }
import ./ranking { Listing }
import ./survey

pub data Tie { device: Device, first: Listing, second: Listing }

fn find_in(library: [Listing], area: Coverage) -> Tie? {
  cells = survey.cells(library, area)
  cell = try cells.first_where(cell => cell.best.size > 1)
  Tie { device: cell.area.example(), first: cell.best[0], second: cell.best[1] }
}

pub fn after_adding(library: [Listing], added: Listing) -> Tie? {
  find_in(library + [added], added.coverage.value)
}

pub fn after_removing(library: [Listing], removed: Listing) -> Tie? {
  find_in(library.filter(manual => manual.id != removed.id), removed.coverage.value)
}

// A swap may be safe when neither of its halves would be on its own.
pub fn after_replacing(library: [Listing], removed: Listing, added: Listing) -> Tie? {
  changed = library.filter(manual => manual.id != removed.id) + [added]
  find_in(changed, added.coverage.value) else find_in(changed, removed.coverage.value)
}
