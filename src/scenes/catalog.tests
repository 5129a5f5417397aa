// Keeping the catalog, and what it means for uploads and changes.
import tasks
import server/scenarios { Reply, anonymous, power_loss, start }
import ../clients {
  add_product, answer_to, ask, device, editor, gaps, held, product_ids, published, query_at, remove,
  remove_product, replace_manual, sell_televisions, sold, upload, writer,
}
import ../main { with_server }

with scenarios

test "editors keep the catalog, writers can read it, and it survives a power loss" {
  with_server(() => {
    expect writer().get("/products").body == `{"products":[]}`
    conditions = "models=TV43,tv55&regions=de,us&made_from=2023-01-01"
    coverage = `{"models":["tv43","tv55"],"regions":["de","us"],"made_from":"2023-01-01"}`
    added = add_product(conditions)
    expect added.status() == 201 and added.json_at("coverage") == coverage
    (first, repeat) = (added.text_at("id"), sold(conditions))

    for (method, path) in [("POST", "/products?{conditions}"), ("DELETE", "/products/{first}")] {
      expect anonymous().call(method, path, "").status() == 401
      expect writer().call(method, path, "").status() == 403
    }

    power_loss()
    start([])
    expect anonymous().get("/products").status() == 401
    expect product_ids(writer().get("/products")) == [first, repeat]
    expect writer().get("/products").json_at("products.0") == added.body

    expect remove_product(first).status() == 204 and remove_product(first).status() == 404
    expect product_ids(writer().get("/products")) == [repeat]
  })
}

test "whatever fails, an acknowledged product is kept, and a retry doesn't add it twice" {
  with_server(() => {
    client = editor().with_header("idempotency-key", "once")
    reply = simulate(() => client.post("/products?models=x1", ""))
    id = client.post("/products?models=x1", "").text_at("id")
    power_loss()
    start([])

    if reply.end is :status(201) { expect reply.text_at("id") == id }
    expect product_ids(writer().get("/products")) == [id]
  })
}

fn has_no_warning(reply: Reply) -> Bool { not reply.contains("unknown_models") }

test "an upload is warned of the models that no product has, unless the catalog is empty" {
  with_server(() => {
    expect has_no_warning(upload("early", "models=z9"))
    _ = sold("models=tv43,tv55,tv65&except_models=tv65&regions=de")
    _ = sold("models=radio")
    expect has_no_warning(upload("known", "models=TV43,radio,z8&except_models=z8&regions=jp"))

    typo = upload("typo", "models=tv65,TV-55,tv55")
    expect typo.status() == 201 and typo.json_at("unknown_models") == `["tv-55","tv65"]`
    expect answer_to(device("tv-55", "de")) == "typo"
    expect has_no_warning(writer().get("/manuals/{typo.text_at("id")}"))

    others = upload("others", "except_models=tv-43,tv55")
    expect others.status() == 202 and others.json_at("unknown_models") == `["tv-43"]`
    expect has_no_warning(upload("general", ""))
  })
}

test "a tie holds an upload whether or not it's sold, and shows a sold device if it can" {
  with_server(() => {
    _ = sell_televisions()
    _ = published("recent", "models=tv43,tv55&regions=de,uk,us&made_from=2022-01-01")
    british = upload("british", "models=tv43&regions=uk")
    expect british.status() == 202 and british.json_at("tie.sold") == "false"

    large = upload("large", "models=tv55&regions=uk,us")
    expect large.status() == 202 and large.json_at("tie.sold") == "true"
    expect query_at(large, "tie.device") == "model=tv55&region=us&made=2023-01-01&version=0.0.0"
  })
}

test "a replacement's tie is sold even if only the manual that it removes covers that device" {
  with_server(() => {
    both = published("both", "models=x1&regions=eu")
    _ = published("x1", "models=x1")
    _ = published("eu", "regions=eu")
    updated = held("updated", "models=x1,x2&regions=eu&version_from=5")
    expect replace_manual(both, updated).json_at("tie.sold") == "false"

    _ = sold("models=x1&version_before=5")
    refused = replace_manual(both, updated)
    expect refused.json_at("tie.sold") == "true"
    expect query_at(refused, "tie.device") == "model=x1&region=eu&made=2020-01-01&version=0.0.0"
  })
}

// The model and the region of the sold television that a change was refused for.
fn uncovered_television(refused: Reply) -> (Text, Text) {
  expect refused.status() == 409 and refused.text_at("error") == "would_uncover"
  expect refused.text_at("device.made") >= "2023-01-01"
  (refused.text_at("device.model"), refused.text_at("device.region"))
}

test "a sold device keeps its last manual, unless an editor allows the gap" {
  with_server(() => {
    (older, newer) = sell_televisions()
    base = published("base", "models=tv43,tv55&regions=de,uk,us")
    unknown = ask(:download, device("z9", "jp"))
    uncovered = ask(:download, device("tv55", "jp"))
    expect uncovered.status() == 404 and uncovered.body == unknown.body
    expect answer_to(device("tv43", "uk")) == "base"

    typo = published("typo", "models=tv-55")
    recent = published("recent", "models=tv43,tv55&regions=de,uk,us&made_from=2022-01-01")
    _ = held("british", "models=tv43&regions=uk")
    large = held("large", "models=tv55&regions=uk,us")
    expect remove(base).status() == 204  // The tv55 in jp had no manual before, either.

    before = writer().get("/manuals").body
    expect uncovered_television(remove(recent)) is ("tv43" | "tv55", "de" | "us")
    expect uncovered_television(replace_manual(recent, large)) is ("tv43", "de" | "us")
      | ("tv55", "de")
    expect writer().get("/manuals").body == before and answer_to(device("tv43", "de")) == "recent"

    // This replacement would cause both a gap and a tie.
    american = upload("american", "regions=us")
    expect american.status() == 202 and american.json_at("tie.sold") == "true"
    for query in ["", "allow_gap=true"] {
      refused = replace_manual(recent, american.text_at("id"), query)
      expect refused.status() == 409 and refused.text_at("error") == "tie"
      tied = [refused.text_at("tie.manuals.0"), refused.text_at("tie.manuals.1")]
      expect tied.sorted() == [typo, american.text_at("id")]
        and refused.json_at("tie.sold") == "false"
    }

    expect replace_manual(recent, large, "allow_gap=true").status() == 204
    expect answer_to(device("tv43", "de")) == "no_manual"
    expect gaps("sold=true&regions=de")
      == `[{"models":["tv43","tv55"],"regions":["de"],"made_from":"2023-01-01"}]`

    expect uncovered_television(remove(large)) is ("tv55", "us")
    expect [older, newer, older].map(id => remove_product(id).status()) == [204, 204, 404]
    expect gaps("sold=true") == "[]" and remove(large).status() == 204
    newest = upload("z9", "models=z9")
    expect newest.status() == 201 and has_no_warning(newest)
  })
}

test "when a sold device's two manuals are removed together, one of them stays" {
  with_server(() => {
    _ = sold("models=x1&regions=eu")
    ids = [published("general", ""), published("x1", "models=x1")]
    statuses = simulate(only: [], () => tasks.map_index(2, at => remove(ids[at]).status()))
    expect statuses.sorted() == [204, 409] and answer_to(device("x1", "eu")) is "general" | "x1"
  })
}
