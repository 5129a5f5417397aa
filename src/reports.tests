import tasks
import server/attachments
import ./coverage { Span }
import ./names { Names }
import ./state { Document, Product }

// Adds a manual, which is numbered in the order that it came, and returns whether it was held.
fn upload(edit state: State, area: Coverage) -> Bool {
  document = Document {
    title: "a",
    filename: "a.txt",
    media_type: "text/plain",
    file: attachments.fake_file("a"),
    uploaded_by: "wendy",
    uploaded_at: Moment.epoch(),
  }

  id = state.manuals.size().zero_pad(5)
  state.add(Listing { id, coverage: Frozen.of(area) }, document) is not none
}

fn family(prefix: Str, size: Int) -> Coverage {
  models = names.list_of(List.filled_by(size, at => "{prefix}{at}"))
  Coverage { ..coverage.everything(), models: :only(Frozen.of(models)) }
}

fn for_version(area: Coverage, number: Int) -> Coverage {
  Coverage { ..area, versions: Span { from: number, before: number + 1 } }
}

// A request has 30 s. These tests allow far less, so that their libraries can be small.
fn cpu(limit: Duration) -> tasks.Limits { tasks.Limits { cpu: :total(limit) } }

test "a page of conflicts comes in time when many editions of a general manual are held" {
  set_time_limit(120s)
  var state = State()
  general = family("m", 100)
  expect not upload(edit state, general)
  for number in 0..500 { expect not upload(edit state, for_version(general, number)) }
  for _ in 0..200 { expect upload(edit state, general) }

  page = tasks.isolated(limits: cpu(1s), () => HeldPage.of(state, Paging { limit: 200 }, Filter {}))
  expect page.held[0].manual.id == "00501"
}

// What makes the held uploads costly to compare with the library.
type Burden = many_manuals | long_lists | long_list_in_upload | another_family

test "whatever makes held uploads costly, each page comes in time, and none is left out" {
  set_time_limit(120s)
  anything = coverage.everything()
  (manual, manual_count, held) = match each(Burden.all) {
    :many_manuals => (anything, 150, anything)
    :long_lists => (family("m", 200), 30, anything)
    :long_list_in_upload => (family("m", 1), 10, family("m", 400))
    :another_family => (family("m", 1_000), 20, family("n", 1_000))
  }

  var state = State()
  expect not upload(edit state, held)
  for number in 0..manual_count { expect not upload(edit state, for_version(manual, number)) }
  for _ in 0..200 { expect upload(edit state, held) }

  var found = List<Text>(), from = ""
  loop {
    paging = Paging { from, limit: 200 }
    page = tasks.isolated(
      limits: cpu(100ms),
      () => HeldPage.of(state, paging, Filter {}, max_page_effort / 10),
    )
    expect not page.held.is_empty()
    found += page.held.map(shown => shown.manual.id)
    from = page.next else break
  }

  expect found == List.filled_by(200, at => (manual_count + 1 + at).zero_pad(5))
}

test "a page of conflicts comes in time when each rival's overlap is cut into many products" {
  set_time_limit(120s)
  var state = State()
  for at in 0..200 {
    area = Coverage { ..family("m{at}-", 3), made: Span { from: at, before: 1_000 + at } }
    state.add_product("{at}", Product { coverage: Frozen.of(area) })
  }

  anything = coverage.everything()
  rival_count = each(1, 20)
  for number in 0..rival_count { expect not upload(edit state, for_version(anything, number)) }
  for _ in 0..200 {
    expect upload(edit state, Coverage { ..anything, made: Span { from: 0, before: 2_000 } })
  }

  filter = Filter { sold: strict.Yes {} }
  page = tasks.isolated(limits: cpu(1s), () => HeldPage.of(state, Paging { limit: 200 }, filter))
  expect page.held[0].conflicts.map(conflict => conflict.overlap.size)
    == List.filled(rival_count, 200)
}

// A full catalog, whose products each have a few models and regions, and a range of dates.
fn full_catalog() -> Catalog {
  products = List.filled_by(2_000, at => {
    regions = names.list_of(List.filled_by(3, next => "r{(at + next * 7) % 20}"))
    made = Span { from: at, before: 3_000 + at }
    Frozen.of(Coverage { ..family("m{at}-", 3), regions: :only(Frozen.of(regions)), made })
  })

  Catalog { products }
}

fn library_of(size: Int, area_at: fn(Int) -> Coverage) -> List<Listing> {
  List.filled_by(size, at => Listing { id: "{at}", coverage: Frozen.of(area_at(at)) })
}

test "manuals for every product aren't compared with the whole catalog after each cut" {
  library = library_of(2_000, at => for_version(coverage.everything(), at))
  sold = full_catalog()
  expect tasks.isolated(limits: cpu(250ms), () => audit.unreachable(library, sold)).is_empty()
}

test "a product isn't cut at the edges of manuals for other models or regions" {
  by_model = each(true, false)
  library = library_of(2_000, at => {
    own = family("other{at}-", 1)
    for_version(
      if by_model { own } else { Coverage { ..coverage.everything(), regions: own.models } },
      at,
    )
  })

  sold = full_catalog()
  found = tasks.isolated(limits: cpu(2s), () => audit.gaps(library, coverage.everything(), sold))
  expect Set.of(found) == Set.of(sold.products.map(product => product.value))
}

test "products that overlap are sorted out once, and not again for each gap" {
  library = library_of(500, at => for_version(coverage.everything(), at * 2))
  batches = List.filled_by(2_000, at => {
    Frozen.of(Coverage { ..family("m", 3), made: Span { from: at, before: at + 10 } })
  })

  sold = Catalog { products: batches }
  found = tasks.isolated(limits: cpu(250ms), () => audit.gaps(library, coverage.everything(), sold))
  expect found.size == 500 and found.all(gap => gap.made == Span { from: 0, before: 2_009 })
}
