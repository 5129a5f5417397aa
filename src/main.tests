// These tests run the real server on a simulated network, disk and clock.
import sim
import server/access_test { Customer }
import server/request_search
import server/rules
import server/scenarios { anonymous, power_loss, start }
import server/two_worlds
import ./clients {
  add_product, answer_to, device, editor, held, publish, published, remove, remove_product,
  replace_manual, signed_in, sold, upload, writer,
}
import ./model { Extent, Model }
import ./sketch { Sketch, Step }
import ./state { fill_library }

with scenarios

const tokens: [Str] = [
  "WRITER_TOKENS=wendy:token-that-belongs-to-wendy", "EDITOR_TOKENS=ed:token-that-belongs-to-ed",
]

pub fn with_server(scene: fn()) { scenarios.run(main, settings: tokens, scene) }

test "writers and editors can upload, and nobody else can" {
  with_server(() => {
    path = "/manuals?title=Guide&filename=guide.txt"
    expect writer().post(path, "Plug it in.", :text).int_at("size") == 11
    expect editor().post(path, "Turn it on", :text).int_at("size") == 10
    expect anonymous().post(path, "Drop it.", :text).status() == 401
    expect signed_in("mallory").post(path, "Drop it.", :text).status() == 401
  })
}

test "customers can't see the library, and writers can't do an editor's work" {
  with_server(() => {
    _ = published("first", "")
    id = held("second", "")
    for path in ["/manuals", "/manuals/{id}", "/manuals/{id}/file"] {
      expect anonymous().get(path).status() == 401
      expect writer().get(path).status() == 200
    }

    for (method, path) in [
      ("GET", "/reports/gaps"),
      ("GET", "/reports/conflicts"),
      ("GET", "/reports/unreachable"),
      ("POST", "/manuals/{id}/publish"),
      ("DELETE", "/manuals/{id}"),
    ] {
      expect anonymous().call(method, path, "").status() == 401
      expect writer().call(method, path, "").status() == 403
    }
  })
}

// Uses each route once, so that the search has working requests to vary.
fn use_every_route(model: Str) -> Customer {
  first = published("first", "models={model}")
  _ = published("narrow", "models={model}&regions=eu&made_from=2024-01-01&version_before=2")
  _ = replace_manual(first, held("second", "models={model}"))
  _ = remove(held("third", "models={model}"))
  _ = held("fourth", "models={model}&version_from=1")
  _ = sold("models={model}&regions=eu,us&made_from=2023-01-01")
  _ = remove_product(sold("models={model}"))
  _ = answer_to(device(model, "eu"))
  _ = answer_to("model={model}&region=us")
  Customer { people: [editor(), writer()] }
}

test "no sequence of requests breaks a rule, panics or gets a 500" (seed: request_search.Seed) {
  request_search.run(with_server, seed, use_every_route)
}

test "after any history and a power loss, every reply is the model's" (
  first: [Sketch; 6],
  steps: [(Sketch?, Step, Bool); 8],
  products: [Sketch?; 2],
  is_simple: Bool,
) {
  with_server(() => {
    var model = Model {}
    for drawn in products.filter_map(product => product) { model.toggle_product(drawn) }
    for drawn in first {
      // Manuals seldom hide one another unless they differ in just one or two ways.
      model.take_step(:upload(if is_simple { Sketch { models: drawn.models } } else { drawn }))
    }

    for (product, step, allows_gap) in steps {
      if product is some(drawn) { model.toggle_product(drawn) }
      model.take_step(step, allows_gap)
    }

    power_loss()
    start([])

    model.check_manuals()
    model.check_lookups()
    model.check_partial_lookups()
    for extent in Extent.all {
      model.check_gaps(extent)
      model.check_conflicts(extent)
      model.check_unreachable(extent)
    }
  })
}

// Asks about devices that a secret would affect, and others, by both of the customers' routes.
fn ask_as_a_customer(edit worlds: two_worlds.Worlds, models: [Str]) {
  for model in models {
    for region in ["eu", "us"] {
      for rest in ["&made=2024-06-01&version=1", ""] {
        query = "model={model}&region={region}{rest}"
        worlds.also_get(["/manual?{query}", "/manual/about?{query}"])
      }
    }
  }
}

test "a customer can't tell that an upload is held" {
  two_worlds.run(with_server, worlds => {
    _ = published("x1", "models=x1")
    _ = worlds.secretly(owner: writer(), outsiders: [anonymous()], () => upload("eu", "regions=eu"))

    // This one's id and file come after the secret's, so they mustn't count it.
    _ = published("x2", "models=x2")
    ask_as_a_customer(edit worlds, ["x1", "x2", "x3"])
  })
}

test "a held upload's dates and versions don't make a customer give theirs" {
  two_worlds.run(with_server, worlds => {
    _ = published("x1", "models=x1")
    _ = worlds.secretly(
      owner: writer(),
      outsiders: [anonymous()],
      () => upload("recent", "made_from=2024-01-01&version_from=1"),
    )
    ask_as_a_customer(edit worlds, ["x1", "x2"])
  })
}

// A customer who asks about a device learns whether it's covered, so only a name can be a secret.
test "a customer can't tell what other models their manual covers" {
  two_worlds.run(with_server, worlds => {
    _ = worlds.secretly_either(
      owner: writer(),
      outsiders: [anonymous()],
      () => upload("guide", "models=x1&regions=eu"),
      () => upload("guide", "models=x1,unannounced&regions=eu"),
    )
    ask_as_a_customer(edit worlds, ["x1", "x2"])
  })
}

// Each of these manuals lies inside the last, so it's quick to add. A survey of them all is slow.
fn publish_nested_manuals(count: Int) {
  for at in 0..count {
    names = List.filled_by(count - at, number => "n{number}").join(",")
    dates = "made_from={1000 + at}-01-01&made_before={3000 - at}-01-01"
    versions = "version_from={at}&version_before={1000 - at}"
    _ = published("nested", "models={names}&regions={names}&{dates}&{versions}")
  }
}

fn impatient_main() -> u8 {
  serve(max_check_time: 50ms) catch _ { return 1 }
  0
}

test "a change that takes too long to check gets 422, and isn't saved" {
  scenarios.run(impatient_main, settings: tokens, () => {
    (general, revised) = (published("general", ""), held("revised", ""))
    publish_nested_manuals(100)
    before = writer().get("/manuals?limit=200").body

    sim.allow_panics(4)  // Stopping a request at its limit counts as one.
    for reply in [
      upload("too-slow", ""),
      publish(revised),
      replace_manual(general, revised),
      remove(general),
    ] {
      expect reply.status() == 422 and reply.text_at("error") == "over_cpu"
    }

    expect writer().get("/manuals?limit=200").body == before

    // The next change is saved, and takes no part of the refused ones to the disk with it.
    expect remove(published("small", "models=x1")).status() == 204
    power_loss()
    start([])
    expect writer().get("/manuals?limit=200").body == before
    expect answer_to(device("x1", "eu")) == "general"
  })
}

fn fill_saved_library(size: Int) {
  with saved_state.Store = database.open() {
    database.change(rules.no_caller(), (state, _) => fill_library(edit state, size))
    database.close()
  }
}

// If it's started with FILL_TO, it first fills the library to that size.
fn filling_main() -> u8 {
  if Env.get("FILL_TO")?.to_int() is some(size) {
    fill_saved_library(size) catch _ { return 1 }
  }

  main()
}

test "an upload to a full library gets 409, and isn't saved" {
  set_time_limit(120s)
  scenarios.run(filling_main, settings: tokens, () => {
    _ = published("first", "models=x1")
    power_loss()
    start(["FILL_TO=9999"])

    // A held upload takes the last place, and then there's none for either kind.
    last = held("last", "models=x1")
    for conditions in ["models=x2", "models=x1"] {
      refused = upload("extra", conditions)
      expect refused.status() == 409 and refused.contains("The library is full")
    }

    expect answer_to("model=x2&region=eu") == "no_manual"
    expect answer_to("model=m9998&region=eu") == "first"

    // There's room for just one more once an editor removes one.
    expect remove(last).status() == 204
    _ = published("next", "models=x2")
    expect upload("extra", "models=x3").status() == 409
  })
}

test "a customer can't tell what's in the catalog" {
  set_time_limit(120s)
  two_worlds.run(with_server, worlds => {
    _ = published("family", "models=x1,x2")
    _ = worlds.secretly(
      owner: editor(),
      outsiders: [anonymous()],
      () => add_product("models=x1,unannounced&regions=eu"),
    )
    ask_as_a_customer(edit worlds, ["x1", "x2", "x3", "unannounced"])
  })
}
