// Which manual a customer gets, and which details they have to give.
import server/scenarios { power_loss, start }
import ../clients {
  Route, answer_to, ask, device, held, published, remove, replace_manual, sold, upload, writer,
}
import ../main { with_server }

with scenarios

test "a customer gets the most specific manual" {
  with_server(() => {
    expect answer_to(device("x1", "eu")) == "no_manual"
    _ = published("europe", "models=x1&regions=eu,uk")
    _ = published(
      "batch",
      "models=x1&regions=eu&made_from=2024-01-01&made_before=2024-03-01&version_from=1.9",
    )
    _ = published("family", "models=x1,x2")

    expect answer_to(device("x1", "us")) == "family" and answer_to(device("x2", "eu")) == "family"
    expect answer_to(device("X1", "+UK")) == "europe"
    expect answer_to(device("x3", "eu")) == "no_manual"
    expect answer_to(device("x1", "eu", "2023-12-31", "1.9")) == "europe"
    expect answer_to(device("x1", "eu", "2024-01-01", "1.9")) == "batch"
    expect answer_to(device("x1", "eu", "2024-02-29", "1.10")) == "batch"
    expect answer_to(device("x1", "eu", "2024-02-29", "1.8.99")) == "europe"
    expect answer_to(device("x1", "eu", "2024-03-01", "1.10")) == "europe"
    expect answer_to(device("x1", "eu", "9999-12-31", "999999.999999.999999")) == "europe"
    expect answer_to(device("x1", "eu", "0000-01-01", "0")) == "europe"
  })
}

test "a held upload isn't served, even where it has no rival" {
  with_server(() => {
    _ = published("x1", "models=x1")
    _ = held("eu", "regions=eu")
    expect answer_to(device("x1", "eu")) == "x1" and answer_to(device("x2", "eu")) == "no_manual"
  })
}

test "each part of a version is a whole number, so 1.05 is 1.5" {
  with_server(() => {
    reply = upload("a", "models=r1&version_from=1.05")
    expect reply.status() == 201 and reply.text_at("coverage.version_from") == "1.5.0"
    expect answer_to("model=r1&region=us&version=1.5") == "a"
    expect answer_to("model=r1&region=us&version=1.10") == "a"
    expect answer_to("model=r1&region=us&version=1.1") == "no_manual"
  })
}

test "a manual's description is just its title, filename, size and hash" {
  with_server(() => {
    expect writer().post("/manuals?title=a&filename=a.txt&models=x1", "abc", :text).status() == 201
    sha256 = "ba7816bf8f01cfea414140de5dae2223b00361a396177a9cb410ff61f20015ad"
    expect ask(:about, "model=x1&region=eu").body
      == `{"title":"a","filename":"a.txt","size":3,"sha256":"` + sha256 + `"}`
  })
}

test "a lookup needs a model and a region, and a date or a version that's given has to be readable" {
  with_server(() => {
    _ = published("family", "models=tv43,tv55")
    for (query, field) in [
      ("model=tv43", "region"),
      ("model=tv43&region=", "region"),
      ("region=de", "model"),
      ("model=&region=de", "model"),
      ("model=tv55+&region=de", "model"),
      ("model=tv43&region=de&made=June", "made"),
      ("model=tv43&region=de&made=+", "made"),
      ("model=tv43&region=de&made=&made=2024-06-01", "made"),
      ("model=tv43&region=de&version=2-beta", "version"),
      ("model=tv43&region=de&version=%20", "version"),
      ("model=tv43&region=de&version=1&version=", "version"),
    ] {
      expect answer_to(query) == "400 {field}"
    }

    refused = upload("a", "models=z9&made_from=")
    expect refused.status() == 400 and refused.text_at("field") == "made_from"
  })
}

test "a customer can ask about a manual, and has to give the details that it depends on" {
  with_server(() => {
    _ = published("guide", "version_from=1")
    expect answer_to("model=x1&region=eu&made=2024-06-01&version=1") == "guide"
    expect answer_to("model=x1&region=eu&made=2024-06-01") == "400 version"
  })
}

test "a customer can leave out a date or a version that makes no difference" {
  with_server(() => {
    _ = published("family", "models=tv43,tv55")
    german = published("german", "models=tv43,tv55&regions=de")
    expect answer_to("model=tv43&region=us") == "family"
    for rest in ["", "&made=2024-06-01", "&version=2", "&made=&version="] {
      expect answer_to("model=tv55&region=de{rest}") == "german"
    }

    expect answer_to("model=TV55&region=DE") == "german"
    expect answer_to("model=z9&region=de") == "no_manual"
    for route in [Route.download, :about] {
      for names in ["model=TV55&region=DE", "model=z9&region=de"] {
        short = ask(route, "{names}")
        full = ask(route, "{names}&made=2024-06-01&version=1")
        expect short.status() == full.status() and short.body == full.body
        expect short.header("content-type") == full.header("content-type")
        if route is :download and full.status() == 200 {
          expect short.header("content-disposition") == full.header("content-disposition")
        }
      }
    }

    _ = published("radio", "models=r1")
    _ = published("updated", "models=r1&version_from=2")
    expect answer_to("model=r1&region=us&version=2") == "updated"
    expect answer_to("model=r1&region=us&made=&version=1.9") == "radio"

    _ = published("speaker", "models=s1&made_from=2024-01-01")
    expect answer_to("model=s1&region=us&made=2024-01-01") == "speaker"
    expect answer_to("model=s1&region=us&made=2023-12-31") == "no_manual"

    revised = held("revised", "models=tv43,tv55&regions=de")
    expect answer_to("model=tv43&region=de") == "german"
    expect replace_manual(german, revised).status() == 204
    expect answer_to("model=tv43&region=de") == "revised"
    power_loss()
    start([])
    expect answer_to("model=tv43&region=de") == "revised"
  })
}

test "a customer is asked for a detail that decides their manual, and is never sent a guess" {
  with_server(() => {
    _ = published("radio", "models=r1")
    updated = published("updated", "models=r1&version_from=2")
    for rest in ["", "&made=2024-06-01", "&made=&version="] {
      expect answer_to("model=r1&region=us{rest}") == "400 version"
    }

    // An older speaker has no manual, even though none was sold.
    _ = published("speaker", "models=s1&made_from=2024-01-01")
    _ = sold("models=s1&made_from=2024-01-01")
    expect answer_to("model=s1&region=us") == "400 made"
    expect answer_to("model=s1&region=us&version=1") == "400 made"

    // This matters only to the devices that it may cover.
    batch = published("batch", "models=r1&regions=eu&made_before=2020-01-01&version_from=3")
    expect answer_to("model=r1&region=eu") == "400 made"
    expect answer_to("model=r1&region=eu&version=3") == "400 made"
    expect answer_to("model=r1&region=eu&version=2") == "updated"
    expect answer_to("model=r1&region=us&version=3") == "updated"

    // A held upload doesn't matter at all.
    _ = held("rival", "models=r1&made_from=2024-01-01")
    expect remove(batch).status() == 204 and remove(updated).status() == 204
    expect answer_to("model=r1&region=eu") == "radio"
  })
}

test "two uploads of the same file are different manuals, so the version is still needed" {
  with_server(() => {
    for (title, versions) in [("old", "version_before=2"), ("new", "version_from=2")] {
      path = "/manuals?title={title}&filename=a.txt&models=r1&{versions}"
      expect writer().post(path, "the same bytes", :text).status() == 201
    }

    expect answer_to("model=r1&region=us") == "400 version"
    expect answer_to("model=r1&region=us&version=1", [:about]) == "old"
    expect answer_to("model=r1&region=us&version=2", [:about]) == "new"
  })
}
