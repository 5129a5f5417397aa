import ./sketch { Sketch, listings, points }

test "an uncovered device is in one gap, and any other is in none" (
  sketches: [Sketch; 5],
  scope: Sketch,
) {
  found = gaps(listings(sketches), scope.coverage())
  for point in points {
    is_uncovered = scope.covers(point) and not sketches.any(manual => manual.covers(point))
    expect found.count(gap => gap.has(point.device())) == if is_uncovered { 1 } else { 0 }
  }
}

test "models that lack the same thing share one gap" {
  library = listings([
    Sketch { models: 1, made: :late },
    Sketch { models: 2, made: :late },
    Sketch { models: 4 },
  ])
  expect gaps(library, coverage.everything) == [Sketch { models: 3, made: :start }.coverage()]
}

test "no two gaps could be written as one" (sketches: [Sketch; 5]) {
  found = gaps(listings(sketches), coverage.everything)
  for at, a in found {
    for b in found[..at] {
      both = points.filter(point => a.has(point.device()) or b.has(point.device()))
      (days, versions) = (both.map(point => point.made), both.map(point => point.version))
      enclosing = Set.of(both.map(point => point.model)).size
        * Set.of(both.map(point => point.region)).size * ((try days.max()) - (try days.min()) + 1)
        * ((try versions.max()) - (try versions.min()) + 1)
      expect both.size < enclosing
    }
  }
}
