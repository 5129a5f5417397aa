// What editors need to know about the library as a whole.
import ./catalog { Catalog }
import ./coverage { Coverage, Device }
import ./merging
import ./ranking { Listing, is_best }
import ./survey { Cell }

// The devices in `scope` that no manual covers. Like the other audits, it counts only those that
// are `among` a catalog's.
pub fn gaps(
  library: [Listing],
  scope: Coverage,
  among: Catalog = catalog.of_everything(),
) -> List<Coverage> {
  // No gap contains a covered device.
  claim every gap in result {
    every manual in library {
      every device: Device { not (gap.holds(device) and manual.coverage.holds(device)) }
    }
  }

  // The gaps are all of the uncovered devices in the scope, and no others.
  claim every device: Device {
    merging.hold(result, device)
      == (scope.holds(device)
        and among.holds(device)
        and not any manual in library { manual.coverage.holds(device) })
  }

  uncovered = survey.cells(library, scope, among, :gaps).filter(cell => cell.best.is_empty())
  merging.merge(uncovered.map(cell => cell.area))
}

// One of the devices that `gaps` would describe, which is quicker to find than all of them.
pub fn gap_example(library: [Listing], scope: Coverage, among: Catalog) -> Device? {
  claim if result is some(device) {
    scope.holds(device)
      and among.holds(device)
      and not any manual in library { manual.coverage.holds(device) }
  } else {
    every device: Device {
      if scope.holds(device) and among.holds(device) {
        any manual in library { manual.coverage.holds(device) }
      }
    }
  }

  // A new edition usually covers all that the old one did, and then there's no need for a survey.
  if library.any(manual => scope.is_inside(manual.coverage.value)) { return none }

  cells = survey.cells(library, scope, among, :examples)
  cell = try cells.first_where(cell => cell.best.is_empty())
  cell.area.example()
}

pub spec fn is_reached(library: [Listing], id: Text, among: Catalog) -> Bool {
  any manual in library {
    manual.id == id
      and any device: Device { among.holds(device) and is_best(library, manual, device) }
  }
}

// The manuals that are best for some device, with repeats.
fn winners(library: [Listing], among: Catalog) -> List<Listing> {
  claim every manual in result {
    any device: Device { among.holds(device) and is_best(library, manual, device) }
  }

  claim every manual in library {
    every device: Device {
      if among.holds(device) and is_best(library, manual, device) { result.has(manual) }
    }
  }

  cells = survey.cells(library, coverage.everything(), among, :examples)
  prove every cell in cells {
    among.holds(cell.area.member())
      and every manual in cell.best { is_best(library, manual, cell.area.member()) }
  }

  cells.flat_map(cell => cell.best)
}

// The manuals that are overridden for every device that they cover, if they cover any.
pub fn unreachable(library: [Listing], among: Catalog = catalog.of_everything()) -> List<Listing> {
  // A manual is listed exactly when no device gets one with its id.
  claim every manual: Listing {
    result.has(manual) == (library.has(manual) and not is_reached(library, manual.id, among))
  }

  reached = Set.of(winners(library, among).map(manual => manual.id))
  library.filter(manual => not reached.has(manual.id))
}

// A device that a manual covers, and the manual that it's sent.
pub data Trial { device: Device, served: Listing }

// Returns none if the manual covers none of the catalog's devices.
pub fn try_out(library: [Listing], manual: Listing, among: Catalog) -> Trial? {
  proved require library.has(manual)
  claim if result is some(trial) {
    manual.coverage.holds(trial.device)
      and among.holds(trial.device)
      and is_best(library, trial.served, trial.device)
  } else {
    every device: Device { not (manual.coverage.holds(device) and among.holds(device)) }
  }

  device = try among.example_in(manual.coverage.value)
  Trial { device, served: ranking.best_for(library, device)[0] }
}

// If the held upload were published, the device would find it and the rival equally good.
pub spec fn would_tie(library: [Listing], held: Listing, rival_id: Text, device: Device) -> Bool {
  rival_id != held.id and is_best(library + [held], held, device) and any rival in library {
    rival.id == rival_id and is_best(library + [held], rival, device)
  }
}

spec fn is_tied_in(tied: Map<Text, List<Coverage>>, rival_id: Text, device: Device) -> Bool {
  tied.get(rival_id) is some(areas) and merging.hold(areas, device)
}

spec fn has_tie(cell: Cell, held: Listing, rival_id: Text) -> Bool {
  rival_id != held.id and cell.best.has(held) and any rival in cell.best { rival.id == rival_id }
}

// The areas in which each of the held upload's rivals would tie with it.
fn tied_areas(library: [Listing], held: Listing, among: Catalog) -> Map<Text, List<Coverage>> {
  claim every _, areas in result { not areas.is_empty() }
  claim every rival_id: Text {
    every device: Device {
      is_tied_in(result, rival_id, device)
        == (among.holds(device) and would_tie(library, held, rival_id, device))
    }
  }

  var tied = Map<Text, List<Coverage>>()
  cells = survey.cells(library + [held], held.coverage.value, among, :tied_with(held))
  for at, cell in cells {
    invariant every _, areas in tied { not areas.is_empty() }
    invariant every rival_id: Text {
      every device: Device {
        is_tied_in(tied, rival_id, device)
          == any seen in cells[..at] { seen.area.holds(device) and has_tie(seen, held, rival_id) }
      }
    }

    if cell.best.size < 2 or not cell.best.has(held) { continue }
    spec before = tied
    for done, rival in cell.best {
      invariant every rival_id: Text {
        every device: Device {
          is_tied_in(tied, rival_id, device)
            == (is_tied_in(before, rival_id, device)
              or (rival_id != held.id
                and cell.area.holds(device)
                and any seen in cell.best[..done] { seen.id == rival_id }))
        }
      }

      if rival.id != held.id { tied.get_or_insert(rival.id, []).push(cell.area) }
    }
  }

  tied
}

// The devices for which a held upload would tie with one published manual.
pub data Conflict { rival_id: Text, example: Device, overlap: List<Coverage> }

pub fn conflicts(
  library: [Listing],
  held: Listing,
  among: Catalog = catalog.of_everything(),
) -> List<Conflict> {
  // A conflict's overlap is exactly where that rival would tie, and its example is in there.
  claim every conflict in result {
    merging.hold(conflict.overlap, conflict.example) and every device: Device {
      merging.hold(conflict.overlap, device)
        == (among.holds(device) and would_tie(library, held, conflict.rival_id, device))
    }
  }

  // No rival is left out.
  claim every rival_id: Text {
    every device: Device {
      if among.holds(device) and would_tie(library, held, rival_id, device) {
        any conflict in result { conflict.rival_id == rival_id }
      }
    }
  }

  tied_areas(library, held, among)
    .map((rival_id, areas) => {
      overlap = merging.merge(areas)
      Conflict { rival_id, example: overlap[0].example(), overlap }
    })
    .sorted_by(conflict => conflict.rival_id[..])
}
