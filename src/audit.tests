import random
import tasks
import ./coverage { Span }
import ./samples {
  cpu, drawn_names, family, for_model, for_version, library_of, listing, listings_of, only,
  ordinary_limits, sell_in_many_countries, upload,
}
import ./sketch { Sketch, Slot, best_at, catalog_of, ids, is_sold, listings, points }
import ./state { State }

test "an uncovered device is in one gap, and any other is in none" (
  sketches: [Sketch; 5],
  scope: Sketch,
) {
  found = gaps(listings(sketches), scope.coverage())
  for point in points {
    is_uncovered = scope.covers(point) and not sketches.any(manual => manual.covers(point))
    expect found.count(gap => gap.has(point.device())) == if is_uncovered { 1 } else { 0 }
  }
}

test "models that lack the same thing share one gap" {
  library = listings([
    Sketch { models: 1, made: :late },
    Sketch { models: 2, made: :late },
    Sketch { models: 4 },
  ])
  expect gaps(library, coverage.everything()) == [Sketch { models: 3, made: :start }.coverage()]
}

fn extent(slots: [Slot]) -> Int {
  (some(first), some(last)) = (slots.min(), slots.max()) else panic("no gap is empty")
  last - first + 1
}

fn expect_none_could_be_joined(found: [Coverage]) {
  for at, a in found {
    for b in found[..at] {
      both = points.filter(point => a.has(point.device()) or b.has(point.device()))
      (days, versions) = (both.map(point => point.made), both.map(point => point.version))
      enclosing = Set.of(both.map(point => point.model)).size
        * Set.of(both.map(point => point.region)).size * extent(days) * extent(versions)
      expect both.size < enclosing
    }
  }
}

test "no two gaps could be written as one" (sketches: [Sketch; 5]) {
  expect_none_could_be_joined(gaps(listings(sketches), coverage.everything()))
}

test "the gaps among sold devices have each uncovered one once, and can't be joined" (
  sketches: [Sketch; 3],
  products: [Sketch; 5],
  scope: Sketch,
) {
  found = gaps(listings(sketches), scope.coverage(), catalog_of(products))
  for point in points {
    is_missing =
      scope.covers(point) and is_sold(products, point) and best_at(sketches, point).is_empty()
    expect found.count(gap => gap.has(point.device())) == if is_missing { 1 } else { 0 }
  }

  expect_none_could_be_joined(found)
}

test "the unreachable manuals are those that are best for no device" (
  sketches: [Sketch; 8],
  products: [Sketch; 3],
) {
  // Manuals seldom hide one another unless they differ in just one or two ways.
  library = match each(0..3) {
    0 => sketches.map(manual => manual)
    1 => sketches.map(manual => Sketch { models: manual.models, made: manual.made })
    else => sketches.map(manual => Sketch { regions: manual.regions, versions: manual.versions })
  }

  var expected = ids(listings(library))
  for point in points { expected = expected.difference(best_at(library, point)) }
  expect ids(unreachable(listings(library))) == expected

  expected = ids(listings(library))
  for point in points {
    if is_sold(products, point) { expected = expected.difference(best_at(library, point)) }
  }

  expect ids(unreachable(listings(library), catalog_of(products))) == expected
}

test "an upload's conflicts have just the devices where it would tie" (uploads: [Sketch; 8]) {
  var library = List<Sketch>()
  for upload in uploads {
    with_upload = library + [upload]
    found = conflicts(listings(library), listings(with_upload)[library.size])
    for point in points {
      best = best_at(with_upload, point)
      rivals = best.filter(id => best.size > 1 and id != "{library.size}")
      reported = found.filter(conflict => conflict.overlap.any(area => area.has(point.device())))
      expect reported.map(conflict => conflict.rival_id) == rivals.keys().sorted()
      expect reported.all(conflict => conflict.overlap.count(area => area.has(point.device())) == 1)
    }

    if found.is_empty() { library = with_upload }
  }
}

test "an upload's conflicts among sold devices have just those that would tie" (
  uploads: [Sketch; 6],
  products: [Sketch; 4],
) {
  var library = List<Sketch>()
  for upload in uploads {
    with_upload = library + [upload]
    held = listings(with_upload)[library.size]
    found = conflicts(listings(library), held, catalog_of(products))
    for point in points {
      best = best_at(with_upload, point)
      rivals = best.filter(id => is_sold(products, point) and best.size > 1 and id != held.id)
      reported = found.filter(conflict => conflict.overlap.any(area => area.has(point.device())))
      expect reported.map(conflict => conflict.rival_id) == rivals.keys().sorted()
    }

    if conflicts(listings(library), held).is_empty() { library = with_upload }
  }
}

// The rest of these tests time the audits in large libraries and catalogs.

// A full catalog, whose products each have a few models and regions, and a range of dates.
fn full_catalog() -> Catalog {
  products = List.filled_by(2_000, at => {
    regions = only(List.filled_by(3, next => "r{(at + next * 7) % 20}"))
    made = Span { from: at, before: 3_000 + at }
    Frozen.of(Coverage { ..family("m{at}-", 3), regions, made })
  })

  Catalog { products }
}

test "manuals for every product aren't compared with the whole catalog after each cut" {
  library = library_of(2_000, at => for_version(coverage.everything(), at))
  sold = full_catalog()
  expect tasks.isolated(limits: cpu(250ms), () => unreachable(library, sold)).is_empty()
}

test "a product isn't cut at the edges of manuals for other models or regions" {
  by_model = each(true, false)
  library = library_of(2_000, at => {
    own = family("other{at}-", 1)
    for_version(
      if by_model { own } else { Coverage { ..coverage.everything(), regions: own.models } },
      at,
    )
  })

  sold = full_catalog()
  found = tasks.isolated(limits: cpu(2s), () => gaps(library, coverage.everything(), sold))
  expect Set.of(found) == Set.of(sold.products.map(product => product.value))
}

// A full catalog of the same models, whose ranges of dates overlap.
fn batches() -> Catalog {
  products = List.filled_by(2_000, at => {
    Frozen.of(Coverage { ..family("m", 3), made: Span { from: at, before: at + 10 } })
  })

  Catalog { products }
}

test "products that overlap are sorted out once, and not again for each gap" {
  library = library_of(500, at => for_version(coverage.everything(), at * 2))
  sold = batches()
  found = tasks.isolated(limits: cpu(250ms), () => gaps(library, coverage.everything(), sold))
  expect found.size == 500 and found.all(gap => gap.made == Span { from: 0, before: 2_009 })
}

test "products that overlap are sorted out once, and not shown again for each rival" {
  rival_count = each(500, 5_000)
  library = library_of(rival_count, at => for_version(coverage.everything(), at * 2))
  held = listing("held", family("m", 3))
  sold = batches()
  found = tasks.isolated(limits: cpu(250ms), () => conflicts(library, held, sold))
  expect found.size == rival_count and found.all(conflict => conflict.overlap.size == 1)
}

// The devices of one model, in every region, on both sides of each date where its products change.
fn edge_devices(sold: Catalog, number: Int) -> List<Device> {
  days = sold.parts_of(for_model(number))
    .flat_map(part => [part.made.from - 1, part.made.from, part.made.before - 1, part.made.before])
  days.flat_map(made => {
    List.filled_by(201, at => Device { model: "m{number}", region: "r{at}", made, version: 0 })
  })
}

fn sold_gaps(state: State) -> List<Coverage> {
  tasks.isolated(limits: ordinary_limits, () => {
    gaps(state.published(), coverage.everything(), state.catalog())
  })
}

test "the gaps come in time when products are sold in many countries and one model has no manual" {
  set_time_limit(120s)
  var state = State()
  for number in 1..1_000 { expect not upload(edit state, for_model(number)) }
  sell_in_many_countries(edit state)

  found = sold_gaps(state)
  expect found.all(gap => gap.is_inside(for_model(0)))
  sold = state.catalog().near(for_model(0))
  for device in edge_devices(sold, 0) {
    expect found.count(gap => gap.has(device)) == if sold.has(device) { 1 } else { 0 }
  }

  expect not upload(edit state, for_model(0))
  expect sold_gaps(state).is_empty()
}

test "an overlap has just the sold devices that tie when products are sold in many countries" {
  set_time_limit(120s)
  var state = State()
  for area in [coverage.everything(), for_model(1)] {
    expect not upload(edit state, area) and upload(edit state, area)
  }

  sell_in_many_countries(edit state)
  expect sold_gaps(state).is_empty()

  for id in ["00001", "00003"] {
    held = (try state.manuals.get(id)).listing(id)
    overlap = conflicts(state.published(), held, state.catalog())[0].overlap
    for number in [0, 1, 999] {
      sold = state.catalog().near(for_model(number))
      pieces = overlap.filter(piece => piece.overlaps(for_model(number)))
      is_tied = (number == 1) == (id == "00003")
      for device in edge_devices(sold, number) {
        expect pieces.any(piece => piece.has(device)) == (is_tied and sold.has(device))
      }
    }
  }
}

// A few of the catalog's devices. A report on them is short, however hard the rest are to describe.
type Sliver = one_model | one_region | one_day | a_day_of_each_model | early_days_of_many_versions

fn Sliver.areas(self) -> List<Coverage> {
  anything = coverage.everything()
  match self {
    :one_model => [for_model(7)]
    :one_region => [Coverage { ..anything, regions: only(["r7"]) }]
    :one_day => [Coverage { ..anything, made: Span { from: 500, before: 501 } }]
    :a_day_of_each_model => List.filled_by(200, at => {
      Coverage { ..for_model(at), made: Span { from: at * 30, before: at * 30 + 1 } }
    })
    :early_days_of_many_versions => List.filled_by(50, at => {
      for_version(Coverage { ..anything, made: Span { from: 0, before: 30 } }, at * 2)
    })
  }
}

test "whichever few devices have no manual, the gaps come in time, however products overlap" {
  set_time_limit(120s)
  (model_count, region_count) = each((10, 100), (50, 20))
  missing = listings_of(each(Sliver.all).areas())
  var state = State()
  sell_in_many_countries(edit state, model_count, region_count)
  sold = state.catalog()

  library = listings_of(gaps(missing, coverage.everything()))
  found = tasks.isolated(limits: ordinary_limits, () => gaps(library, coverage.everything(), sold))
  expect found.all(gap => missing.any(area => area.coverage.has(gap.example())))
  for area in missing {
    device = sold.example_in(area.coverage.value) else continue
    expect found.count(gap => gap.has(device)) == 1
  }
}

test "conflicts come in time when thousands of manuals each have one model and one region" {
  set_time_limit(120s)
  var state = State(), rng = random.new(2)
  sell_in_many_countries(edit state)
  local = List.filled_by(5_000, at => {
    Coverage { ..for_model(at % 1_000), regions: drawn_names(edit rng, "r", 1, of: 200) }
  })

  library = listings_of(local + [coverage.everything()])
  held = listing("held", coverage.everything())
  sold = state.catalog()
  found = tasks.isolated(limits: ordinary_limits, () => conflicts(library, held, sold))
  expect found.map(conflict => conflict.rival_id) == ["5000"]
}
