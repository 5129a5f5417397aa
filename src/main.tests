// These tests run the real server on a simulated network, disk and clock. This file has those that
// use every route, or that need a `main` of their own. The rest are in scenes/, by subject, and the
// requests that they share are in clients.tests.
import sim
import server/access_test { Customer }
import server/request_search
import server/rules
import server/scenarios { power_loss, start }
import ./clients {
  answer_to, device, editor, held, publish, published, remove, remove_product, replace_manual, sold,
  upload, writer,
}
import ./model { Extent, Model }
import ./sketch { Sketch, Step }
import ./state { fill_library }

with scenarios

const tokens: [Str] = [
  "WRITER_TOKENS=wendy:token-that-belongs-to-wendy", "EDITOR_TOKENS=ed:token-that-belongs-to-ed",
]

// Runs a scene on a fresh server, with one writer and one editor.
pub fn with_server(scene: fn()) { scenarios.run(main, settings: tokens, scene) }

// Uses each route once, so that the search has working requests to vary.
fn use_every_route(model: Str) -> Customer {
  first = published("first", "models={model}")
  _ = published("narrow", "models={model}&regions=eu&made_from=2024-01-01&version_before=2")
  _ = replace_manual(first, held("second", "models={model}"))
  _ = remove(held("third", "models={model}"))
  _ = held("fourth", "models={model}&version_from=1")
  _ = sold("models={model}&regions=eu,us&made_from=2023-01-01")
  _ = remove_product(sold("models={model}"))
  _ = answer_to(device(model, "eu"))
  _ = answer_to("model={model}&region=us")
  Customer { people: [editor(), writer()] }
}

test "no sequence of requests breaks a rule, panics or gets a 500" (seed: request_search.Seed) {
  request_search.run(with_server, seed, use_every_route)
}

test "after any history and a power loss, every reply is the model's" (
  first: [Sketch; 6],
  steps: [(Sketch?, Step, Bool); 8],
  products: [Sketch?; 2],
  is_simple: Bool,
) {
  with_server(() => {
    var model = Model {}
    for drawn in products.filter_map(product => product) { model.toggle_product(drawn) }
    for drawn in first {
      // Manuals seldom hide one another unless they differ in just one or two ways.
      model.take_step(:upload(if is_simple { Sketch { models: drawn.models } } else { drawn }))
    }

    for (product, step, allows_gap) in steps {
      if product is some(drawn) { model.toggle_product(drawn) }
      model.take_step(step, allows_gap)
    }

    power_loss()
    start([])

    model.check_manuals()
    model.check_lookups()
    model.check_partial_lookups()
    for extent in Extent.all {
      model.check_gaps(extent)
      model.check_conflicts(extent)
      model.check_unreachable(extent)
    }
  })
}

// Each of these manuals lies inside the last, so it's quick to add. A survey of them all is slow.
fn publish_nested_manuals(count: Int) {
  for at in 0..count {
    names = List.filled_by(count - at, number => "n{number}").join(",")
    dates = "made_from={1000 + at}-01-01&made_before={3000 - at}-01-01"
    versions = "version_from={at}&version_before={1000 - at}"
    _ = published("nested", "models={names}&regions={names}&{dates}&{versions}")
  }
}

fn impatient_main() -> u8 {
  serve(max_check_time: 50ms) catch _ { return 1 }
  0
}

test "a change that takes too long to check gets 422, and isn't saved" {
  scenarios.run(impatient_main, settings: tokens, () => {
    (general, revised) = (published("general", ""), held("revised", ""))
    publish_nested_manuals(100)
    before = writer().get("/manuals?limit=200").body

    sim.allow_panics(4)  // Stopping a request at its limit counts as one.
    for reply in [
      upload("too-slow", ""),
      publish(revised),
      replace_manual(general, revised),
      remove(general),
    ] {
      expect reply.status() == 422 and reply.text_at("error") == "over_cpu"
    }

    expect writer().get("/manuals?limit=200").body == before

    // The next change is saved, and takes no part of the refused ones to the disk with it.
    expect remove(published("small", "models=x1")).status() == 204
    power_loss()
    start([])
    expect writer().get("/manuals?limit=200").body == before
    expect answer_to(device("x1", "eu")) == "general"
  })
}

fn fill_saved_library(size: Int) {
  with saved_state.Store = database.open() {
    database.change(rules.no_caller(), (state, _) => fill_library(edit state, size))
    database.close()
  }
}

// If it's started with FILL_TO, it first fills the library to that size.
fn filling_main() -> u8 {
  if Env.get("FILL_TO")?.to_int() is some(size) {
    fill_saved_library(size) catch _ { return 1 }
  }

  main()
}

test "an upload to a full library gets 409, and isn't saved" {
  set_time_limit(120s)
  scenarios.run(filling_main, settings: tokens, () => {
    _ = published("first", "models=x1")
    power_loss()
    start(["FILL_TO=9999"])

    // A held upload takes the last place, and then there's none for either kind.
    last = held("last", "models=x1")
    for conditions in ["models=x2", "models=x1"] {
      refused = upload("extra", conditions)
      expect refused.status() == 409 and refused.contains("The library is full")
    }

    expect answer_to("model=x2&region=eu") == "no_manual"
    expect answer_to("model=m9998&region=eu") == "first"

    // There's room for just one more once an editor removes one.
    expect remove(last).status() == 204
    _ = published("next", "models=x2")
    expect upload("extra", "models=x3").status() == 409
  })
}
