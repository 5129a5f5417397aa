// Finds the best manuals for every device in an area at once. Ties, gaps and unreachable manuals
// are all read from the result.
import ./coverage { Coverage, Device }
import ./cuts
import ./ranking { Listing, beats, is_best }

// Devices that all have the same best manuals.
pub data Cell { area: Coverage, best: List<Listing> }

// Devices that are still to be surveyed, and the manuals that may be best for one of them.
data Patch { area: Coverage, candidates: List<Listing> }

type Step = settled(Cell) | halved(Patch, Patch)

fn Patch.step(self) -> Step {
  var covering = List<Listing>(), crossing = List<Listing>()
  for manual in @candidates {
    if not manual.coverage.overlaps(@area) { continue }
    if @area.is_inside(manual.coverage.value) {
      covering.push(manual)
    } else {
      crossing.push(manual)
    }
  }

  best = ranking.innermost(covering)
  if crossing.is_empty() { return :settled(Cell { area: @area, best }) }

  (a, b) = cuts.halve(@area, crossing)
  candidates = crossing + best
  :halved(Patch { area: a, candidates }, Patch { area: b, candidates })
}

// Halves the area again and again, until no manual's edge crosses any piece.
pub fn cells(library: [Listing], area: Coverage) -> List<Cell> {
  var done = List<Cell>(), waiting: List<Patch> = [Patch { area, candidates: library }]
  while waiting.pop() is some(patch) {
    match patch.step() {
      :settled(cell) => done.push(cell)
      :halved(a, b) => {
        waiting.push(b)
        waiting.push(a)
      }
    }
  }

  done
}
