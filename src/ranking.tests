import tasks
import ./coverage { Span }
import ./details { Details }
import ./samples { cpu, family, for_models, library_of, listing, only }
import ./sketch { Point, Sketch, best_at, ids, listings, points }

test "the best manuals for each device are the model's" (sketches: [Sketch; 6]) {
  library = listings(sketches)
  for point in points {
    expect ids(best_for(library, point.device())) == best_at(sketches, point)
  }
}

const device = Point { model: 0, region: 0, made: 0, version: 0 }.device()

test "the innermost manual wins, wherever it is in the list" {
  at = each(0..3)
  var sketches: List<Sketch> = [Sketch {}, Sketch { models: 1 }]
  sketches.insert(at, Sketch { models: 1, made: :early })
  expect ids(best_for(listings(sketches), device)).keys() == ["{at}"]
}

test "being smaller doesn't win if the coverage sticks out" {
  library = listings([
    Sketch { made: :start },
    Sketch { models: 1, regions: 1, made: :early, versions: :start },
  ])
  expect best_for(library, device).size == 2
}

expect best_for(listings([Sketch {}, Sketch {}]), device).size == 2
expect best_for([], device).is_empty()

// A customer's request is stopped after 250 ms of CPU time.
fn best_in_time(library: [Listing], asked: Device) -> List<Text> {
  best = tasks.isolated(limits: cpu(250ms), () => best_for(library, asked))
  best.map(manual => manual.id)
}

test "a lookup is quick after the manual that settles thousands of overlaps has been replaced" {
  bundles = library_of(5_000, at => for_models(["charger", "m{at}"]))
  charger = listing("charger", for_models(["charger"]))
  expect best_in_time(bundles + [charger], charger.coverage.example()) == ["charger"]
}

test "a lookup is quick when a large family of models has a manual for each of many versions" {
  general = family("m", 2_000)
  library = library_of(1_500, at => {
    Coverage { ..general, versions: Span { ..general.versions, from: at } }
  })

  expect best_in_time(library, Device { ..general.example(), version: 9_999 }) == ["1499"]
}

// How the other manuals for a device are broader than its best one.
type Breadth = own_model | own_region | other_regions | earlier | earlier_and_later_version

fn broader(best: Coverage, breadth: Breadth, at: Int) -> Coverage {
  own: List<Text> = ["own-{at}"]
  made = Span { ..best.made, from: best.made.from - 1 - at }
  match breadth {
    :own_model => Coverage { ..best, models: only(own + best.models.listed()) }
    :own_region => Coverage { ..best, regions: only(own + best.regions.listed()) }
    :other_regions => Coverage { ..best, regions: only(own).complement() }
    :earlier => Coverage { ..best, made }
    :earlier_and_later_version => {
      Coverage { ..best, made, versions: Span { ..best.versions, before: 20_000 - at } }
    }
  }
}

type Shape = Int where 0 <= it < 3
type Position = Int where 0 <= it < 10_000

test "a lookup is quick however its manuals overlap, and whichever came first" (
  breadths: [Breadth; 2],
  shape: Shape,
  position: Position,
  is_reversed: Bool,
) {
  (count, family_size) = [(10_000, 1), (3_000, 100), (500, 3_500)][shape]
  best = Coverage {
    models: family("m", family_size).models,
    regions: only(["eu"]),
    made: Span { from: 20_000, before: 20_001 },
    versions: Span { from: 1, before: 2 },
  }

  var library = library_of(count - 1, at => broader(best, breadths[at % 2], at))
  library.insert(position % count, listing("best", best))
  if is_reversed { library.reverse() }
  expect best_in_time(library, best.example()) == ["best"]

  // A lookup without a version first checks whether it's needed.
  Device { model, region, made, .. } = best.example()
  given = Details { model, region, made, version: none }
  needed = tasks.isolated(limits: cpu(250ms), () => given.needed_in(library))
  expect needed is some(:version)
}
