import ./sketch { Point, Sketch, best_at, ids, listings, points }

test "the best manuals for each device are the model's" (sketches: [Sketch; 6]) {
  library = listings(sketches)
  for point in points {
    expect ids(best_for(library, point.device())) == best_at(sketches, point)
  }
}

const device = Point { model: 0, region: 0, made: 0, version: 0 }.device()

test "the innermost manual wins, wherever it is in the list" {
  at = each(0..3)
  var sketches: List<Sketch> = [Sketch {}, Sketch { models: 1 }]
  sketches.insert(at, Sketch { models: 1, made: :early })
  expect ids(best_for(listings(sketches), device)).keys() == ["{at}"]
}

test "being smaller doesn't win if the coverage sticks out" {
  library = listings([
    Sketch { made: :start },
    Sketch { models: 1, regions: 1, made: :early, versions: :start },
  ])
  expect best_for(library, device).size == 2
}

expect best_for(listings([Sketch {}, Sketch {}]), device).size == 2
expect best_for([], device).is_empty()
