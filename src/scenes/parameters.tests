// A slip in a request is refused, and never skipped.
import json
import server/scenarios
import ../clients {
  add_product, answer_to, device, editor, held, product_ids, publish, published, remove,
  replace_manual, sold, upload, writer,
}
import ../main { with_server }

with scenarios

test "a condition that's misspelled, empty, repeated or impossible is refused" {
  with_server(() => {
    for (conditions, field) in [
      ("model=x1", "model"),
      ("models=", "models"),
      ("models", "models"),
      ("models=x1,", "models"),
      ("models=x1&models=x2", "models"),
      ("regions=eu&except_regions=EU", "except_regions"),
      ("made_from=2023-02-29", "made_from"),
      ("made_from=2024-01-01&made_before=2024-01-01", "made_before"),
      ("version_from=beta", "version_from"),
      ("version_before=0", "version_before"),
    ] {
      reply = upload("a", conditions)
      expect reply.status() == 400 and reply.text_at("field") == field

      refused = add_product(if field == "models" { conditions } else { "models=x1&{conditions}" })
      expect refused.status() == 400 and refused.text_at("field") == field
    }

    expect writer().get("/manuals").int_at("manuals.size") == 0
    expect writer().get("/products").int_at("products.size") == 0
  })
}

// Returns a published manual, and a wider edition of it that's held but no longer ties.
fn two_editions() -> (Text, Text) {
  (first, rival) = (published("first", "models=x1"), published("rival", "models=x2,x3"))
  second = held("second", "models=x1,x2")
  expect remove(rival).status() == 204
  (first, second)
}

test "a misspelled `replaces` is refused, since the old edition would go on being served" {
  with_server(() => {
    (first, second) = two_editions()
    reply = editor().post("/manuals/{second}/publish?replace={first}", "")
    expect reply.status() == 400 and reply.text_at("field") == "replace"

    expect replace_manual(first, second).status() == 204
    expect answer_to(device("x1", "eu")) == "second"
  })
}

test "a change that's told something it wouldn't act on is refused, and nothing changes" {
  name = each("replaces", "Replaces", "replaces_id", "models", "title", "dry_run")
  with_server(() => {
    (first, second) = two_editions()
    before = writer().get("/manuals").body
    for (method, path, known) in [
      ("POST", "/manuals/{second}/publish?", "replaces"),
      ("DELETE", "/manuals/{first}?", ""),
    ] {
      expect editor().call(method, path, "{name}={first}", :form).status() == 400
      expect editor().call(method, path, json.object().put(name, first).finish()).status() == 400
      if name != known {
        expect editor().call(method, "{path}{name}={first}", "").text_at("field") == name
      }
    }

    if name is not ("models" | "title") {
      expect upload("third", "{name}={first}").text_at("field") == name
    }

    expect writer().get("/manuals").body == before
  })
}

test "`allow_gap` takes no value but true" {
  with_server(() => {
    _ = sold("models=x1")
    (first, second) = (published("first", "models=x1"), held("second", "models=x1"))
    for value in ["=1", "=false", "=TRUE", "=", "", "=true&allow_gap=true"] {
      for reply in [
        remove(first, "allow_gap{value}"),
        replace_manual(first, second, "allow_gap{value}"),
      ] {
        expect reply.status() == 400 and reply.text_at("field") == "allow_gap"
      }
    }

    expect remove(first).text_at("error") == "would_uncover"  // A held upload covers nothing.
    expect remove(first, "allow_gap=true").status() == 204
      and answer_to(device("x1", "eu")) == "no_manual"
    expect publish(second, "allow_gap=true").status() == 204
  })
}

test "a product needs models, and the catalog's changes ignore no part of a request" {
  with_server(() => {
    for conditions in ["", "regions=de", "except_models=tv43", "models=tv55+"] {
      reply = add_product(conditions)
      expect reply.status() == 400 and reply.text_at("field") == "models"
    }

    id = sold("models=tv55")
    for (method, path) in [("POST", "/products?models=tv43&"), ("DELETE", "/products/{id}?")] {
      expect editor().call(method, "{path}title=a", "").text_at("field") == "title"
      expect editor().call(method, path, "regions=de", :form).status() == 400
    }

    expect product_ids(writer().get("/products")) == [id]
  })
}

test "a report refuses a parameter that it doesn't take" {
  with_server(() => {
    for (report, foreign) in [("gaps", "limit"), ("conflicts", "models"), ("unreachable", "from")] {
      for name in ["sould", foreign] {
        reply = editor().get("/reports/{report}?{name}=true")
        expect reply.status() == 400 and reply.text_at("field") == name
      }
    }
  })
}

test "`sold` takes no value but true" {
  with_server(() => {
    for report in ["gaps", "conflicts", "unreachable"] {
      for value in ["=yes", "=false", "=1", "=TRUE", "=true+", "=", "", "=true&sold=true"] {
        reply = editor().get("/reports/{report}?sold{value}")
        expect reply.status() == 400 and reply.text_at("field") == "sold"
      }
    }
  })
}
