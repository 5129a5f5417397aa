import ./sketch { Sketch, Slot, best_at, catalog_of, ids, is_sold, listings, points }

test "an uncovered device is in one gap, and any other is in none" (
  sketches: [Sketch; 5],
  scope: Sketch,
) {
  found = gaps(listings(sketches), scope.coverage())
  for point in points {
    is_uncovered = scope.covers(point) and not sketches.any(manual => manual.covers(point))
    expect found.count(gap => gap.has(point.device())) == if is_uncovered { 1 } else { 0 }
  }
}

test "models that lack the same thing share one gap" {
  library = listings([
    Sketch { models: 1, made: :late },
    Sketch { models: 2, made: :late },
    Sketch { models: 4 },
  ])
  expect gaps(library, coverage.everything()) == [Sketch { models: 3, made: :start }.coverage()]
}

fn extent(slots: [Slot]) -> Int {
  (some(first), some(last)) = (slots.min(), slots.max()) else panic("no gap is empty")
  last - first + 1
}

fn expect_none_could_be_joined(found: [Coverage]) {
  for at, a in found {
    for b in found[..at] {
      both = points.filter(point => a.has(point.device()) or b.has(point.device()))
      (days, versions) = (both.map(point => point.made), both.map(point => point.version))
      enclosing = Set.of(both.map(point => point.model)).size
        * Set.of(both.map(point => point.region)).size * extent(days) * extent(versions)
      expect both.size < enclosing
    }
  }
}

test "no two gaps could be written as one" (sketches: [Sketch; 5]) {
  expect_none_could_be_joined(gaps(listings(sketches), coverage.everything()))
}

test "the gaps among sold devices have each uncovered one once, and can't be joined" (
  sketches: [Sketch; 3],
  products: [Sketch; 5],
  scope: Sketch,
) {
  found = gaps(listings(sketches), scope.coverage(), catalog_of(products))
  for point in points {
    is_missing =
      scope.covers(point) and is_sold(products, point) and best_at(sketches, point).is_empty()
    expect found.count(gap => gap.has(point.device())) == if is_missing { 1 } else { 0 }
  }

  expect_none_could_be_joined(found)
}

test "the unreachable manuals are those that are best for no device" (
  sketches: [Sketch; 8],
  products: [Sketch; 3],
) {
  // Manuals seldom hide one another unless they differ in just one or two ways.
  library = match each(0..3) {
    0 => sketches.map(manual => manual)
    1 => sketches.map(manual => Sketch { models: manual.models, made: manual.made })
    else => sketches.map(manual => Sketch { regions: manual.regions, versions: manual.versions })
  }

  var expected = ids(listings(library))
  for point in points { expected = expected.difference(best_at(library, point)) }
  expect ids(unreachable(listings(library))) == expected

  expected = ids(listings(library))
  for point in points {
    if is_sold(products, point) { expected = expected.difference(best_at(library, point)) }
  }

  expect ids(unreachable(listings(library), catalog_of(products))) == expected
}

test "an upload's conflicts have just the devices where it would tie" (uploads: [Sketch; 8]) {
  var library = List<Sketch>()
  for upload in uploads {
    with_upload = library + [upload]
    found = conflicts(listings(library), listings(with_upload)[library.size])
    for point in points {
      best = best_at(with_upload, point)
      rivals = best.filter(id => best.size > 1 and id != "{library.size}")
      reported = found.filter(conflict => conflict.overlap.any(area => area.has(point.device())))
      expect reported.map(conflict => conflict.rival_id) == rivals.keys().sorted()
      expect reported.all(conflict => conflict.overlap.count(area => area.has(point.device())) == 1)
    }

    if found.is_empty() { library = with_upload }
  }
}

test "an upload's conflicts among sold devices have just those that would tie" (
  uploads: [Sketch; 6],
  products: [Sketch; 4],
) {
  var library = List<Sketch>()
  for upload in uploads {
    with_upload = library + [upload]
    held = listings(with_upload)[library.size]
    found = conflicts(listings(library), held, catalog_of(products))
    for point in points {
      best = best_at(with_upload, point)
      rivals = best.filter(id => is_sold(products, point) and best.size > 1 and id != held.id)
      reported = found.filter(conflict => conflict.overlap.any(area => area.has(point.device())))
      expect reported.map(conflict => conflict.rival_id) == rivals.keys().sorted()
    }

    if conflicts(listings(library), held).is_empty() { library = with_upload }
  }
}
