import ./coverage { Span, all_dates }
import ./samples { for_model, for_version, library_of, only }
import ./sketch { Sketch, best_at, catalog_of, ids, is_sold, listings, points }

test "each device in the area is in one cell, which has the model's best manuals" (
  sketches: [Sketch; 6],
  area: Sketch,
) {
  found = cells(listings(sketches), area.coverage())
  for point in points {
    answers = found.filter(cell => cell.area.has(point.device())).map(cell => ids(cell.best))
    if area.covers(point) {
      expect answers == [best_at(sketches, point)]
    } else {
      expect answers.is_empty()
    }
  }
}

test "a survey of sold devices has no others, and has each that it wants once" (
  sketches: [Sketch; 4],
  products: [Sketch; 4],
  area: Sketch,
) {
  focus = each(Focus.everything, Focus.gaps, Focus.examples)
  library = listings(sketches)
  found = cells(library, area.coverage(), catalog_of(products), focus)
  for point in points {
    answers = found.filter(cell => cell.area.has(point.device())).map(cell => ids(cell.best))
    best = best_at(sketches, point)
    if not (area.covers(point) and is_sold(products, point)) {
      expect answers.is_empty()
    } else if focus.wants(library.filter(manual => best.has(manual.id))) {
      expect answers == [best]
    } else {
      expect (answers.is_empty() or answers == [best]) and found.any(cell => ids(cell.best) == best)
    }
  }
}

// More than 16 manuals with names of their own are cut by halving the names, and not along an edge.
test "a survey is right when each model or region has its own manual" (
  sketches: [Sketch; 20],
  by_model: Bool,
) {
  var library = listings(sketches)
  for edit manual in library {
    own = only([manual.id])
    manual.coverage.edit_value(area => if by_model {
      area.models = own
    } else {
      area.regions = own
    })
  }

  found = cells(library, coverage.everything())
  some_points = points.filter(point => 0 == if by_model { point.model } else { point.region })
  for at, drawn in sketches {
    id = "{at}"
    manual = if by_model { Sketch { ..drawn, models: 7 } } else { Sketch { ..drawn, regions: 7 } }
    nearby =
      found.filter(cell => (if by_model { cell.area.models } else { cell.area.regions }).has(id))
    for point in some_points {
      var device = point.device()
      if by_model { device.model = id } else { device.region = id }
      answers = nearby.filter(cell => cell.area.has(device)).map(cell => ids(cell.best).keys())
      expect answers == if manual.covers(point) { [[id]] } else { [[]] }
    }
  }
}

expect cells([], coverage.everything()) == [Cell { area: coverage.everything(), best: [] }]

test "manuals for all models aren't surveyed again for each model" {
  library = library_of(400, at => if at % 2 == 0 {
    Coverage { ..for_model(at), made: Span { ..all_dates, before: at } }
  } else {
    Coverage {
      ..for_version(coverage.everything(), at),
      made: Span { ..all_dates, from: 1_000 + at },
    }
  })

  expect cells(library, coverage.everything()).size < 10 * library.size
}
