// Which of the manuals that cover a device are the most specific.
import ./coverage { Coverage, Device, lies_inside, lies_strictly_inside }

// All that matters about a manual when it's compared with others.
pub data Listing { id: Text, coverage: Frozen<Coverage> }

pub spec fn beats(winner: Listing, loser: Listing) -> Bool {
  lies_strictly_inside(winner.coverage.value, loser.coverage.value)
}

// The manual covers the device, and none that overrides it does.
pub spec fn is_best(library: [Listing], manual: Listing, device: Device) -> Bool {
  library.has(manual)
    and manual.coverage.holds(device)
    and every other in library { not (other.coverage.holds(device) and beats(other, manual)) }
}

// For proofs that need a best manual for the device, given any manual that covers it.
pub spec fn best_inside(library: [Listing], manual: Listing, device: Device) -> Listing {
  claim result == manual or library.has(result)
  claim lies_inside(result.coverage.value, manual.coverage.value)
  claim if manual.coverage.holds(device) { result.coverage.holds(device) }
  claim every other in library { not (other.coverage.holds(device) and beats(other, result)) }

  last = library.last() else return manual
  best = best_inside(library[..library.size - 1], manual, device)
  if last.coverage.holds(device) and beats(last, best) { last } else { best }
}

fn Listing.overrides(self, other: Listing) -> Bool {
  claim result == beats(self, other)

  @coverage.overrides(other.coverage.value)
}

// A manual that overrides another is less broad, but one that's less broad needn't override it.
fn Listing.breadth(self) -> ((Bool, Int), (Bool, Int), Int, Int) {
  Coverage { models, regions, made, versions } = @coverage.value
  (models.rank(), regions.rank(), made.before - made.from, versions.before - versions.from)
}

// Returns the manuals that none of the others overrides.
pub fn innermost(manuals: [Listing]) -> List<Listing> {
  claim every kept in result { manuals.has(kept) }
  claim every kept in result {
    every other in manuals { not beats(other, kept) }
  }

  claim every manual in manuals {
    result.has(manual) or any kept in result { beats(kept, manual) }
  }

  claim every j in 0..result.size {
    every i in 0..j { result[i] != result[j] }
  }

  // If one manual overrides all the rest, it's the narrowest. Starting with it saves comparing the
  // rest with each other.
  var best: List<Listing> = [manuals.min_by(manual => manual.breadth()) else return []]
  for at, manual in manuals {
    invariant every a in best {
      every b in best { not beats(a, b) }
    }

    invariant every seen in manuals[..at] {
      best.has(seen) or any kept in best { beats(kept, seen) }
    }

    invariant every j in 0..best.size {
      every i in 0..j { best[i] != best[j] }
    }

    if best.any(kept => kept == manual or kept.overrides(manual)) { continue }
    best.retain(kept => not manual.overrides(kept))
    best.push(manual)
  }

  best
}

// Returns no manual if the device isn't covered, and more than one if there's a tie.
pub fn best_for(library: [Listing], device: Device) -> List<Listing> {
  claim every manual: Listing { result.has(manual) == is_best(library, manual, device) }
  claim every other in library {
    if other.coverage.holds(device) {
      result.has(other) or any best in result { beats(best, other) }
    }
  }

  innermost(library.filter(manual => manual.coverage.has(device)))
}
