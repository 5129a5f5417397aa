// What editors need to know about the library as a whole.
import ./coverage { Coverage, Device }
import ./merging
import ./ranking { Listing, is_best }
import ./survey

// The devices in `scope` that no manual covers.
pub fn gaps(library: [Listing], scope: Coverage) -> List<Coverage> {
  // No gap contains a covered device.
  claim every gap in result {
    every manual in library {
      every device: Device { not (gap.holds(device) and manual.coverage.holds(device)) }
    }
  }

  // The gaps are all of the uncovered devices in the scope, and no others.
  claim every device: Device {
    merging.hold(result, device)
      == (scope.holds(device) and not any manual in library { manual.coverage.holds(device) })
  }

  uncovered = survey.cells(library, scope).filter(cell => cell.best.is_empty())
  merging.merge(uncovered.map(cell => cell.area))
}

pub spec fn is_reached(library: [Listing], id: Text) -> Bool {
  any manual in library {
    manual.id == id and any device: Device { is_best(library, manual, device) }
  }
}

// The manuals that are best for some device, with repeats.
fn winners(library: [Listing]) -> List<Listing> {
  claim every manual in result {
    any device: Device { is_best(library, manual, device) }
  }

  claim every manual in library {
    every device: Device {
      if is_best(library, manual, device) { result.has(manual) }
    }
  }

  cells = survey.cells(library, coverage.everything())
  prove every cell in cells {
    every manual in cell.best { is_best(library, manual, cell.area.member()) }
  }

  cells.flat_map(cell => cell.best)
}

// The manuals that are overridden for every device that they cover.
pub fn unreachable(library: [Listing]) -> List<Listing> {
  // A manual is listed exactly when no device gets one with its id.
  claim every manual: Listing {
    result.has(manual) == (library.has(manual) and not is_reached(library, manual.id))
  }

  reached = Set.of(winners(library).map(manual => manual.id))
  library.filter(manual => not reached.has(manual.id))
}

// The devices for which a held upload would tie with one published manual.
pub data Conflict { rival_id: Text, overlap: List<Coverage> }

pub fn conflicts(library: [Listing], held: Listing) -> List<Conflict> {
  var tied = Map<Text, List<Coverage>>()
  for cell in survey.cells(library + [held], held.coverage.value) {
    if cell.best.size < 2 { continue }
    for rival in cell.best {
      if rival.id != held.id { tied.get_or_insert(rival.id, []).push(cell.area) }
    }
  }

  tied
    .map((rival_id, areas) => Conflict { rival_id, overlap: merging.merge(areas) })
    .sorted_by(conflict => conflict.rival_id[..])
}
