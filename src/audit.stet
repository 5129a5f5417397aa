// What editors need to know about the library as a whole.
import ./coverage { Coverage }
import ./merging
import ./ranking { Listing }
import ./survey

// The devices in `scope` that no manual covers.
pub fn gaps(library: [Listing], scope: Coverage) -> List<Coverage> {
  uncovered = survey.cells(library, scope).filter(cell => cell.best.is_empty())
  merging.merge(uncovered.map(cell => cell.area))
}
