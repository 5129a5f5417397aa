import random
import tasks
import ./coverage { Span }
import ./names { Names }
import ./samples {
  cpu, family, for_model, for_version, library_of, listing, listings_of, only, upload,
}
import ./state { Product }

test "a page of conflicts comes in time when many editions of a general manual are held" {
  set_time_limit(120s)
  var state = State()
  general = family("m", 100)
  expect not upload(edit state, general)
  for number in 0..500 { expect not upload(edit state, for_version(general, number)) }
  for _ in 0..200 { expect upload(edit state, general) }

  page = tasks.isolated(limits: cpu(1s), () => HeldPage.of(state, Paging { limit: 200 }, Filter {}))
  expect page.held[0].manual.id == "00501"
}

// What makes the held uploads costly to compare with the library.
type Burden = many_manuals | long_lists | long_list_in_upload | another_family

test "whatever makes held uploads costly, each page comes in time, and none is left out" {
  set_time_limit(120s)
  anything = coverage.everything()
  (manual, manual_count, held) = match each(Burden.all) {
    :many_manuals => (anything, 150, anything)
    :long_lists => (family("m", 200), 30, anything)
    :long_list_in_upload => (family("m", 1), 10, family("m", 400))
    :another_family => (family("m", 1_000), 20, family("n", 1_000))
  }

  var state = State()
  expect not upload(edit state, held)
  for number in 0..manual_count { expect not upload(edit state, for_version(manual, number)) }
  for _ in 0..200 { expect upload(edit state, held) }

  var found = List<Text>(), from = ""
  loop {
    paging = Paging { from, limit: 200 }
    page = tasks.isolated(
      limits: cpu(100ms),
      () => HeldPage.of(state, paging, Filter {}, max_page_effort / 10),
    )
    expect not page.held.is_empty()
    found += page.held.map(shown => shown.manual.id)
    from = page.next else break
  }

  expect found == List.filled_by(200, at => (manual_count + 1 + at).zero_pad(5))
}

test "a page of conflicts comes in time when each rival's overlap is cut into many products" {
  set_time_limit(120s)
  var state = State()
  for at in 0..200 {
    area = Coverage { ..family("m{at}-", 3), made: Span { from: at, before: 1_000 + at } }
    state.add_product("{at}", Product { coverage: Frozen.of(area) })
  }

  anything = coverage.everything()
  rival_count = each(1, 20)
  for number in 0..rival_count { expect not upload(edit state, for_version(anything, number)) }
  for _ in 0..200 {
    expect upload(edit state, Coverage { ..anything, made: Span { from: 0, before: 2_000 } })
  }

  filter = Filter { sold: strict.Yes {} }
  page = tasks.isolated(limits: cpu(1s), () => HeldPage.of(state, Paging { limit: 200 }, filter))
  expect page.held[0].conflicts.map(conflict => conflict.overlap.size)
    == List.filled(rival_count, 200)
}

// A full catalog, whose products each have a few models and regions, and a range of dates.
fn full_catalog() -> Catalog {
  products = List.filled_by(2_000, at => {
    regions = only(List.filled_by(3, next => "r{(at + next * 7) % 20}"))
    made = Span { from: at, before: 3_000 + at }
    Frozen.of(Coverage { ..family("m{at}-", 3), regions, made })
  })

  Catalog { products }
}

test "manuals for every product aren't compared with the whole catalog after each cut" {
  library = library_of(2_000, at => for_version(coverage.everything(), at))
  sold = full_catalog()
  expect tasks.isolated(limits: cpu(250ms), () => audit.unreachable(library, sold)).is_empty()
}

test "a product isn't cut at the edges of manuals for other models or regions" {
  by_model = each(true, false)
  library = library_of(2_000, at => {
    own = family("other{at}-", 1)
    for_version(
      if by_model { own } else { Coverage { ..coverage.everything(), regions: own.models } },
      at,
    )
  })

  sold = full_catalog()
  found = tasks.isolated(limits: cpu(2s), () => audit.gaps(library, coverage.everything(), sold))
  expect Set.of(found) == Set.of(sold.products.map(product => product.value))
}

// A full catalog of the same models, whose ranges of dates overlap.
fn batches() -> Catalog {
  products = List.filled_by(2_000, at => {
    Frozen.of(Coverage { ..family("m", 3), made: Span { from: at, before: at + 10 } })
  })

  Catalog { products }
}

test "products that overlap are sorted out once, and not again for each gap" {
  library = library_of(500, at => for_version(coverage.everything(), at * 2))
  sold = batches()
  found = tasks.isolated(limits: cpu(250ms), () => audit.gaps(library, coverage.everything(), sold))
  expect found.size == 500 and found.all(gap => gap.made == Span { from: 0, before: 2_009 })
}

fn drawn_names(edit rng: random.Rng, prefix: Str, count: Int, of: Int) -> Names {
  var drawn = Set<Text>()
  while drawn.size < count { drawn.add("{prefix}{rng.below(of)}") }
  only(drawn.keys())
}

// Fills the catalog with products that each have some of m0 to m999, some of r0 to r199, and up to
// five years that start in the first twenty.
fn sell_in_many_countries(edit state: State, model_count: Int = 10, region_count: Int = 100) {
  var rng = random.new(1)
  for at in 0..2_000 {
    from = rng.below(20 * 365)
    area = Coverage {
      models: drawn_names(edit rng, "m", model_count, of: 1_000),
      regions: drawn_names(edit rng, "r", region_count, of: 200),
      made: Span { from, before: from + 1 + rng.below(5 * 365) },
      versions: coverage.all_versions,
    }

    state.add_product("{at}", Product { coverage: Frozen.of(area) })
  }
}

// The devices of one model, in every region, on both sides of each date where its products change.
fn edge_devices(sold: Catalog, number: Int) -> List<Device> {
  days = sold.parts_of(for_model(number))
    .flat_map(part => [part.made.from - 1, part.made.from, part.made.before - 1, part.made.before])
  days.flat_map(made => {
    List.filled_by(201, at => Device { model: "m{number}", region: "r{at}", made, version: 0 })
  })
}

const sold_only = Filter { sold: strict.Yes {} }
const ordinary_limits = tasks.Limits { cpu: :total(10s), memory: 256 << 20 }

fn sold_gaps(state: State) -> List<Coverage> {
  tasks.isolated(limits: ordinary_limits, () => {
    audit.gaps(state.published(), coverage.everything(), state.catalog())
  })
}

fn sold_conflicts(state: State, paging: Paging) -> HeldPage {
  tasks.isolated(limits: ordinary_limits, () => HeldPage.of(state, paging, sold_only))
}

test "the gaps come in time when products are sold in many countries and one model has no manual" {
  set_time_limit(120s)
  var state = State()
  for number in 1..1_000 { expect not upload(edit state, for_model(number)) }
  sell_in_many_countries(edit state)

  found = sold_gaps(state)
  expect found.all(gap => gap.is_inside(for_model(0)))
  sold = state.catalog().near(for_model(0))
  for device in edge_devices(sold, 0) {
    expect found.count(gap => gap.has(device)) == if sold.has(device) { 1 } else { 0 }
  }

  expect not upload(edit state, for_model(0))
  expect sold_gaps(state).is_empty()
}

test "each page of conflicts comes in time when products are sold in many countries" {
  set_time_limit(120s)
  var state = State()
  for area in [coverage.everything(), for_model(1)] {
    expect not upload(edit state, area) and upload(edit state, area)
  }

  sell_in_many_countries(edit state)
  expect sold_gaps(state).is_empty()

  first = sold_conflicts(state, Paging { limit: 1 })
  second = sold_conflicts(state, Paging { from: try first.next, limit: 1 })
  expect second.next is none
  expect (first.held + second.held).map(
    shown => (shown.manual.id, shown.conflicts.map(conflict => conflict.rival.id))
  ) == [("00001", ["00000"]), ("00003", ["00002"])]

  for id in ["00001", "00003"] {
    held = (try state.manuals.get(id)).listing(id)
    overlap = audit.conflicts(state.published(), held, state.catalog())[0].overlap
    for number in [0, 1, 999] {
      sold = state.catalog().near(for_model(number))
      pieces = overlap.filter(piece => piece.overlaps(for_model(number)))
      is_tied = (number == 1) == (id == "00003")
      for device in edge_devices(sold, number) {
        expect pieces.any(piece => piece.has(device)) == (is_tied and sold.has(device))
      }
    }
  }
}

// A few of the catalog's devices. A report on them is short, however hard the rest are to describe.
type Sliver = one_model | one_region | one_day | a_day_of_each_model | early_days_of_many_versions

fn Sliver.areas(self) -> List<Coverage> {
  anything = coverage.everything()
  match self {
    :one_model => [for_model(7)]
    :one_region => [Coverage { ..anything, regions: only(["r7"]) }]
    :one_day => [Coverage { ..anything, made: Span { from: 500, before: 501 } }]
    :a_day_of_each_model => List.filled_by(200, at => {
      Coverage { ..for_model(at), made: Span { from: at * 30, before: at * 30 + 1 } }
    })
    :early_days_of_many_versions => List.filled_by(50, at => {
      for_version(Coverage { ..anything, made: Span { from: 0, before: 30 } }, at * 2)
    })
  }
}

test "whichever few devices have no manual, the gaps come in time, however products overlap" {
  set_time_limit(120s)
  (model_count, region_count) = each((10, 100), (50, 20))
  missing = listings_of(each(Sliver.all).areas())
  var state = State()
  sell_in_many_countries(edit state, model_count, region_count)
  sold = state.catalog()

  library = listings_of(audit.gaps(missing, coverage.everything()))
  found =
    tasks.isolated(limits: ordinary_limits, () => audit.gaps(library, coverage.everything(), sold))
  expect found.all(gap => missing.any(area => area.coverage.has(gap.example())))
  for area in missing {
    device = sold.example_in(area.coverage.value) else continue
    expect found.count(gap => gap.has(device)) == 1
  }
}

test "whatever an upload ties with, its conflicts come in time, however products overlap" {
  set_time_limit(120s)
  (model_count, region_count) = each((10, 100), (50, 20))
  anything = coverage.everything()
  late = Coverage { ..anything, made: Span { from: 365, before: 10_000 } }
  (rivals, held): (List<Coverage>, Coverage) = match each(0..3) {
    0 => ([anything], anything)
    1 => (List.filled_by(200, at => for_model(at)), late)
    else => (List.filled_by(5, at => for_version(anything, at)), late)
  }

  var state = State()
  for rival in rivals { expect not upload(edit state, rival) }
  expect upload(edit state, held)
  sell_in_many_countries(edit state, model_count, region_count)
  conflicts = sold_conflicts(state, Paging {}).held[0].conflicts
  expect conflicts.size == rivals.size
}

test "products that overlap are sorted out once, and not shown again for each rival" {
  rival_count = each(500, 5_000)
  library = library_of(rival_count, at => for_version(coverage.everything(), at * 2))
  held = listing("held", family("m", 3))
  sold = batches()
  found = tasks.isolated(limits: cpu(250ms), () => audit.conflicts(library, held, sold))
  expect found.size == rival_count and found.all(conflict => conflict.overlap.size == 1)
}

test "a page of conflicts doesn't wait for those of the next page" {
  var state = State()
  for area in [for_model(1), coverage.everything()] {
    expect not upload(edit state, area) and upload(edit state, area)
  }

  sell_in_many_countries(edit state)
  page = tasks.isolated(limits: cpu(50ms), () => HeldPage.of(state, Paging { limit: 1 }, sold_only))
  expect page.held.map(shown => shown.manual.id) == ["00001"] and page.next is not none
}

test "conflicts come in time when thousands of manuals each have one model and one region" {
  set_time_limit(120s)
  var state = State(), rng = random.new(2)
  sell_in_many_countries(edit state)
  local = List.filled_by(5_000, at => {
    Coverage { ..for_model(at % 1_000), regions: drawn_names(edit rng, "r", 1, of: 200) }
  })

  library = listings_of(local + [coverage.everything()])
  held = listing("held", coverage.everything())
  sold = state.catalog()
  found = tasks.isolated(limits: ordinary_limits, () => audit.conflicts(library, held, sold))
  expect found.map(conflict => conflict.rival_id) == ["5000"]
}
