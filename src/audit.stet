// What editors need to know about the library as a whole.
import ./coverage { Coverage }
import ./merging
import ./ranking { Listing }
import ./survey

// The devices in `scope` that no manual covers.
pub fn gaps(library: [Listing], scope: Coverage) -> List<Coverage> {
  uncovered = survey.cells(library, scope).filter(cell => cell.best.is_empty())
  merging.merge(uncovered.map(cell => cell.area))
}

// The manuals that are overridden for every device that they cover.
pub fn unreachable(library: [Listing]) -> List<Listing> {
  var reached = Set<Text>()
  for cell in survey.cells(library, coverage.everything()) {
    for manual in cell.best { reached.add(manual.id) }
  }

  library.filter(manual => not reached.has(manual.id))
}

// The devices for which a held upload would tie with one published manual.
pub data Conflict { rival_id: Text, overlap: List<Coverage> }

pub fn conflicts(library: [Listing], held: Listing) -> List<Conflict> {
  var tied = Map<Text, List<Coverage>>()
  for cell in survey.cells(library + [held], held.coverage.value) {
    if cell.best.size < 2 { continue }
    for rival in cell.best {
      if rival.id != held.id { tied.get_or_insert(rival.id, []).push(cell.area) }
    }
  }

  tied
    .map((rival_id, areas) => Conflict { rival_id, overlap: merging.merge(areas) })
    .sorted_by(conflict => conflict.rival_id[..])
}
