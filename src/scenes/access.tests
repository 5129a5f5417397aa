// Who may use each route, and what customers can't find out.
import server/scenarios { anonymous }
import server/two_worlds
import ../clients { add_product, editor, held, published, signed_in, upload, writer }
import ../main { with_server }

with scenarios

test "writers and editors can upload, and nobody else can" {
  with_server(() => {
    path = "/manuals?title=Guide&filename=guide.txt"
    expect writer().post(path, "Plug it in.", :text).int_at("size") == 11
    expect editor().post(path, "Turn it on", :text).int_at("size") == 10
    expect anonymous().post(path, "Drop it.", :text).status() == 401
    expect signed_in("mallory").post(path, "Drop it.", :text).status() == 401
  })
}

test "customers can't see the library, and writers can't do an editor's work" {
  with_server(() => {
    _ = published("first", "")
    id = held("second", "")
    for path in ["/manuals", "/manuals/{id}", "/manuals/{id}/file"] {
      expect anonymous().get(path).status() == 401
      expect writer().get(path).status() == 200
    }

    for (method, path) in [
      ("GET", "/reports/gaps"),
      ("GET", "/reports/conflicts"),
      ("GET", "/reports/unreachable"),
      ("POST", "/manuals/{id}/publish"),
      ("DELETE", "/manuals/{id}"),
    ] {
      expect anonymous().call(method, path, "").status() == 401
      expect writer().call(method, path, "").status() == 403
    }
  })
}

// Asks about devices that a secret would affect, and others, by both of the customers' routes.
fn ask_as_a_customer(edit worlds: two_worlds.Worlds, models: [Str]) {
  for model in models {
    for region in ["eu", "us"] {
      for rest in ["&made=2024-06-01&version=1", ""] {
        query = "model={model}&region={region}{rest}"
        worlds.also_get(["/manual?{query}", "/manual/about?{query}"])
      }
    }
  }
}

test "a customer can't tell that an upload is held" {
  two_worlds.run(with_server, worlds => {
    _ = published("x1", "models=x1")
    _ = worlds.secretly(owner: writer(), outsiders: [anonymous()], () => upload("eu", "regions=eu"))

    // This one's id and file come after the secret's, so they mustn't count it.
    _ = published("x2", "models=x2")
    ask_as_a_customer(edit worlds, ["x1", "x2", "x3"])
  })
}

test "a held upload's dates and versions don't make a customer give theirs" {
  two_worlds.run(with_server, worlds => {
    _ = published("x1", "models=x1")
    _ = worlds.secretly(
      owner: writer(),
      outsiders: [anonymous()],
      () => upload("recent", "made_from=2024-01-01&version_from=1"),
    )
    ask_as_a_customer(edit worlds, ["x1", "x2"])
  })
}

// A customer who asks about a device learns whether it's covered, so only a name can be a secret.
test "a customer can't tell what other models their manual covers" {
  two_worlds.run(with_server, worlds => {
    _ = worlds.secretly_either(
      owner: writer(),
      outsiders: [anonymous()],
      () => upload("guide", "models=x1&regions=eu"),
      () => upload("guide", "models=x1,unannounced&regions=eu"),
    )
    ask_as_a_customer(edit worlds, ["x1", "x2"])
  })
}

test "a customer can't tell what's in the catalog" {
  set_time_limit(120s)
  two_worlds.run(with_server, worlds => {
    _ = published("family", "models=x1,x2")
    _ = worlds.secretly(
      owner: editor(),
      outsiders: [anonymous()],
      () => add_product("models=x1,unannounced&regions=eu"),
    )
    ask_as_a_customer(edit worlds, ["x1", "x2", "x3", "unannounced"])
  })
}
