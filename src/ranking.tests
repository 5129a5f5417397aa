import tasks
import ./coverage { Span }
import ./names { Names }
import ./sketch { Point, Sketch, best_at, ids, listings, points }

test "the best manuals for each device are the model's" (sketches: [Sketch; 6]) {
  library = listings(sketches)
  for point in points {
    expect ids(best_for(library, point.device())) == best_at(sketches, point)
  }
}

const device = Point { model: 0, region: 0, made: 0, version: 0 }.device()

test "the innermost manual wins, wherever it is in the list" {
  at = each(0..3)
  var sketches: List<Sketch> = [Sketch {}, Sketch { models: 1 }]
  sketches.insert(at, Sketch { models: 1, made: :early })
  expect ids(best_for(listings(sketches), device)).keys() == ["{at}"]
}

test "being smaller doesn't win if the coverage sticks out" {
  library = listings([
    Sketch { made: :start },
    Sketch { models: 1, regions: 1, made: :early, versions: :start },
  ])
  expect best_for(library, device).size == 2
}

expect best_for(listings([Sketch {}, Sketch {}]), device).size == 2
expect best_for([], device).is_empty()

// A customer's request is stopped after 250 ms of CPU time, which a test measures by counting
// steps.
fn best_in_time(library: [Listing], asked: Device) -> List<Text> {
  best = tasks.isolated(limits: tasks.Limits { cpu: :total(250ms) }, () => best_for(library, asked))
  best.map(manual => manual.id)
}

fn only(listed: [Text]) -> Names { :only(Frozen.of(names.list_of(listed))) }

fn listing(id: Str, area: Coverage) -> Listing { Listing { id, coverage: Frozen.of(area) } }

test "a lookup is quick after the manual that settles thousands of overlaps has been replaced" {
  bundles = List.filled_by(5_000, at => {
    listing("{at}", Coverage { ..coverage.everything(), models: only(["charger", "m{at}"]) })
  })

  charger = listing("charger", Coverage { ..coverage.everything(), models: only(["charger"]) })
  expect best_in_time(bundles + [charger], charger.coverage.example()) == ["charger"]
}

test "a lookup is quick when a large family of models has a manual for each of many versions" {
  family = Coverage { ..coverage.everything(), models: only(List.filled_by(2_000, at => "m{at}")) }
  library = List.filled_by(1_500, at => {
    listing("{at}", Coverage { ..family, versions: Span { ..family.versions, from: at } })
  })

  expect best_in_time(library, Device { ..family.example(), version: 9_999 }) == ["1499"]
}
