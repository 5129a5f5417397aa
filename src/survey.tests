import ./sketch { Sketch, best_at, ids, listings, points }

test "each device in the area is in one cell, which has the model's best manuals" (
  sketches: [Sketch; 6],
  area: Sketch,
) {
  found = cells(listings(sketches), area.coverage())
  for point in points {
    answers = found.filter(cell => cell.area.has(point.device())).map(cell => ids(cell.best))
    if area.covers(point) {
      expect answers == [best_at(sketches, point)]
    } else {
      expect answers.is_empty()
    }
  }
}

expect cells([], coverage.everything()) == [Cell { area: coverage.everything(), best: [] }]
