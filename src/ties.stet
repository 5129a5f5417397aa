// Whether a change to the library would leave a device with two equally good manuals.
import ./coverage { Coverage, Device }
import ./ranking { Listing }
import ./survey

pub data Tie { device: Device, first: Listing, second: Listing }

fn find_in(library: [Listing], area: Coverage) -> Tie? {
  cells = survey.cells(library, area)
  cell = try cells.first_where(cell => cell.best.size > 1)
  Tie { device: cell.area.example(), first: cell.best[0], second: cell.best[1] }
}

// Only the devices that the new manual covers can be affected.
pub fn after_adding(library: [Listing], added: Listing) -> Tie? {
  find_in(library + [added], added.coverage.value)
}
