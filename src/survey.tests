import ./coverage { Span, all_dates }
import ./sketch { Sketch, best_at, ids, listings, points }

test "each device in the area is in one cell, which has the model's best manuals" (
  sketches: [Sketch; 6],
  area: Sketch,
) {
  found = cells(listings(sketches), area.coverage())
  for point in points {
    answers = found.filter(cell => cell.area.has(point.device())).map(cell => ids(cell.best))
    if area.covers(point) {
      expect answers == [best_at(sketches, point)]
    } else {
      expect answers.is_empty()
    }
  }
}

expect cells([], coverage.everything()) == [Cell { area: coverage.everything(), best: [] }]

test "manuals for all models aren't surveyed again for each model" {
  library = List.filled_by(400, at => {
    area = if at % 2 == 0 {
      Coverage {
        ..coverage.everything(),
        models: :only(Frozen.of(["m{at}"])),
        made: Span { from: all_dates.from, before: at },
      }
    } else {
      Coverage {
        ..coverage.everything(),
        made: Span { from: 1_000 + at, before: all_dates.before },
        versions: Span { from: at, before: at + 1 },
      }
    }

    Listing { id: "{at}", coverage: Frozen.of(area) }
  })

  expect cells(library, coverage.everything()).size < 10 * library.size
}
