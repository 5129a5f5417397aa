// These tests time pages of conflicts. audit.tests times the searches behind all three reports, and
// scenes/reports.tests checks what the routes answer.
import tasks
import ./coverage { Span }
import ./samples {
  cpu, family, for_model, for_version, ordinary_limits, sell_in_many_countries, upload,
}
import ./state { Product }

const sold_only = Filter { sold: strict.Yes {} }

test "a page of conflicts comes in time when many editions of a general manual are held" {
  set_time_limit(120s)
  var state = State()
  general = family("m", 100)
  expect not upload(edit state, general)
  for number in 0..500 { expect not upload(edit state, for_version(general, number)) }
  for _ in 0..200 { expect upload(edit state, general) }

  page = tasks.isolated(limits: cpu(1s), () => HeldPage.of(state, Paging { limit: 200 }, Filter {}))
  expect page.held[0].manual.id == "00501"
}

// What makes the held uploads costly to compare with the library.
type Burden = many_manuals | long_lists | long_list_in_upload | another_family

test "whatever makes held uploads costly, each page comes in time, and none is left out" {
  set_time_limit(120s)
  anything = coverage.everything()
  (manual, manual_count, held) = match each(Burden.all) {
    :many_manuals => (anything, 150, anything)
    :long_lists => (family("m", 200), 30, anything)
    :long_list_in_upload => (family("m", 1), 10, family("m", 400))
    :another_family => (family("m", 1_000), 20, family("n", 1_000))
  }

  var state = State()
  expect not upload(edit state, held)
  for number in 0..manual_count { expect not upload(edit state, for_version(manual, number)) }
  for _ in 0..200 { expect upload(edit state, held) }

  var found = List<Text>(), from = ""
  loop {
    paging = Paging { from, limit: 200 }
    page = tasks.isolated(
      limits: cpu(100ms),
      () => HeldPage.of(state, paging, Filter {}, max_page_effort / 10),
    )
    expect not page.held.is_empty()
    found += page.held.map(shown => shown.manual.id)
    from = page.next else break
  }

  expect found == List.filled_by(200, at => (manual_count + 1 + at).zero_pad(5))
}

// Each held upload ties with each published manual, in each of 200 products.
fn with_ties_across_products(rival_count: Int, held_count: Int) -> State {
  var state = State()
  for at in 0..200 {
    area = Coverage { ..family("m{at}-", 3), made: Span { from: at, before: 1_000 + at } }
    state.add_product("{at}", Product { coverage: Frozen.of(area) })
  }

  anything = coverage.everything()
  for number in 0..rival_count { expect not upload(edit state, for_version(anything, number)) }
  for _ in 0..held_count {
    expect upload(edit state, Coverage { ..anything, made: Span { from: 0, before: 2_000 } })
  }

  state
}

test "a page of conflicts comes in time when each rival's overlap is cut into many products" {
  set_time_limit(120s)
  rival_count = each(1, 20)
  state = with_ties_across_products(rival_count, held_count: 200)
  page = tasks.isolated(limits: cpu(1s), () => HeldPage.of(state, Paging { limit: 200 }, sold_only))
  expect page.held[0].conflicts.map(conflict => conflict.overlap.size)
    == List.filled(rival_count, 200)
}

test "a large page of conflicts ends early, and the next goes on from there" {
  set_time_limit(120s)
  state = with_ties_across_products(rival_count: 20, held_count: 20)
  var found = List<Held>(), from = ""
  loop {
    page = HeldPage.of(state, Paging { from, limit: 200 }, sold_only, max_effort: Int.max_value())
    expect 0 < page.held.size < 20
    found += page.held
    from = page.next else break
  }

  expect found.map(shown => shown.manual.id) == List.filled_by(20, at => (20 + at).zero_pad(5))
  expect found.all(shown => shown.conflicts.size == 20)
}

fn sold_conflicts(state: State, paging: Paging) -> HeldPage {
  tasks.isolated(limits: ordinary_limits, () => HeldPage.of(state, paging, sold_only))
}

test "each page of conflicts comes in time when products are sold in many countries" {
  set_time_limit(120s)
  var state = State()
  for area in [coverage.everything(), for_model(1)] {
    expect not upload(edit state, area) and upload(edit state, area)
  }

  sell_in_many_countries(edit state)
  first = sold_conflicts(state, Paging { limit: 1 })
  second = sold_conflicts(state, Paging { from: try first.next, limit: 1 })
  expect second.next is none
  expect (first.held + second.held).map(
    shown => (shown.manual.id, shown.conflicts.map(conflict => conflict.rival.id))
  ) == [("00001", ["00000"]), ("00003", ["00002"])]
}

test "whatever an upload ties with, its conflicts come in time, however products overlap" {
  set_time_limit(120s)
  (model_count, region_count) = each((10, 100), (50, 20))
  anything = coverage.everything()
  late = Coverage { ..anything, made: Span { from: 365, before: 10_000 } }
  (rivals, held): (List<Coverage>, Coverage) = match each(0..3) {
    0 => ([anything], anything)
    1 => (List.filled_by(200, at => for_model(at)), late)
    else => (List.filled_by(5, at => for_version(anything, at)), late)
  }

  var state = State()
  for rival in rivals { expect not upload(edit state, rival) }
  expect upload(edit state, held)
  sell_in_many_countries(edit state, model_count, region_count)
  conflicts = sold_conflicts(state, Paging {}).held[0].conflicts
  expect conflicts.size == rivals.size
}

test "a page of conflicts doesn't wait for those of the next page" {
  var state = State()
  for area in [for_model(1), coverage.everything()] {
    expect not upload(edit state, area) and upload(edit state, area)
  }

  sell_in_many_countries(edit state)
  page = tasks.isolated(limits: cpu(50ms), () => HeldPage.of(state, Paging { limit: 1 }, sold_only))
  expect page.held.map(shown => shown.manual.id) == ["00001"] and page.next is not none
}
