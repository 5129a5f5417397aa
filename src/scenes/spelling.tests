// How the names of models and regions are read from a query, and shown again.
import json
import server/scenarios { Reply }
import ../clients {
  Route, add_product, answer_to, ask, device, editor, gaps, published, query_at, query_of, remove,
  remove_product, upload, writer,
}
import ../main { with_server }
import ../typing { Comma, Typed, written_param }

with scenarios

test "inner spaces, hyphens and widths tell names apart, and only a plain comma separates them" {
  with_server(() => {
    for model in [
      "x 1",
      "x  1",
      "kd-55",
      "kd\u{2011}55",
      "\u{ff4b}d-55",
      "a;b",
      "a\u{ff0c}b",
      "*",
    ] {
      _ = published("guide", "models={model.percent_encode()}")
    }

    expect answer_to("model=a&region=eu") == "no_manual"
    expect answer_to("model=*&region=eu") == "guide"
  })
}

test "awkward names and extreme dates and versions mean the same when they're sent back" {
  conditions = each(
    "models=A%2BB%26c%3Dd%25%23,CAF%C3%89+%22%5C,%C4%B0%E1%BA%9E%CE%A3&regions=%F0%9F%87%AA",
    "except_models=other,OTHER-2&except_regions=other",
    "made_before=0000-01-02&version_before=0.0.1",
    "made_from=9999-12-31&version_from=999999.999999.999999",
    "made_from=1969-12-31&made_before=2000-02-29&version_from=1.999999&version_before=2",
  )

  with_server(() => {
    coverage = query_at(upload("first", conditions), "coverage")
    second = upload("second", coverage)
    expect second.status() == 202 and query_at(second, "coverage") == coverage
    expect answer_to(query_at(second, "tie.device")) == "first"

    conflict = editor().get("/reports/conflicts")
    expect conflict.int_at("held.0.conflicts.0.overlap.size") == 1
    expect query_at(conflict, "held.0.conflicts.0.overlap.0") == coverage
    expect answer_to(query_at(conflict, "held.0.conflicts.0.example")) == "first"

    // Each gap can be asked about and then filled, without taking a device from the first manual.
    for gap in json.parse(gaps("")).root().items() {
      expect gaps(query_of(gap)) == "[{gap.json()}]"
      _ = published("filler", query_of(gap))
    }

    expect gaps("") == "[]" and answer_to(query_at(second, "tie.device")) == "first"
  })
}

fn is_refused_for_a_plus(reply: Reply, field: Str) -> Bool {
  reply.status() == 400
    and reply.text_at("field") == field
    and reply.text_at("message").contains("%2B")
}

test "a name that ends in a bare + is refused, so the S21 and the S21+ keep their own manuals" {
  with_server(() => {
    _ = published("base", "models=S21")
    _ = published("plus", "models=S21%2B")
    expect answer_to(device("S21%2B", "eu")) == "plus"
    for model in ["S21", "S21%20", "+S21"] { expect answer_to(device(model, "eu")) == "base" }

    for (conditions, field) in [
      ("models=S21+&regions=eu", "models"),
      ("models=S22,S22+", "models"),
      ("models=S22+,S23", "models"),
      ("models=S22+%2CS23", "models"),
      ("models=S22+%20", "models"),
      ("models=S22%2B+", "models"),
      ("except_models=S21+", "except_models"),
      ("models=S22&regions=eu+", "regions"),
    ] {
      expect is_refused_for_a_plus(upload("slip", conditions), field)
    }

    expect writer().get("/manuals").int_at("manuals.size") == 2
    expect answer_to(device("S21", "eu")) == "base"

    for route in [Route.download, :about] {
      refused = ask(route, device("S21+", "eu"))
      expect is_refused_for_a_plus(refused, "model")
      unknown = ask(route, device("Z1+", "eu"))
      expect unknown.status() == 400 and unknown.body == refused.body
      expect is_refused_for_a_plus(ask(route, device("S21", "eu+")), "region")
    }

    _ = published("next", "models=S22")
    expect is_refused_for_a_plus(editor().get("/reports/gaps?models=S22+"), "models")
    expect editor().get("/reports/gaps?models=S22%2B").body == `{"gaps":[{"models":["s22+"]}]}`

    path = "/manuals?title=Tablets+&filename=a+&models=Galaxy+Tab,+Z9"
    tablets = writer().post(path, "tablets", :text)
    expect tablets.status() == 201 and tablets.json_at("coverage.models") == `["galaxy tab","z9"]`
    expect tablets.text_at("title") == "Tablets " and tablets.text_at("filename") == "a "
    for model in ["Galaxy+Tab", "GALAXY%20TAB"] {
      expect answer_to(device(model, "eu"), [:download]) == "tablets"
    }
  })
}

test "a list has just the names that were meant, or is refused if one of them is in doubt" (
  first: Typed,
  others: [Typed?; 2],
  comma: Comma,
  is_param_encoded: Bool,
) {
  typed = [first] + others.filter_map(name => name)
  list = typed.map(name => name.written()).join(comma.written)
  meant = typed.filter_map(name => name.meaning())
  with_server(() => {
    for field in ["models", "except_models", "regions", "except_regions"] {
      conditions = "{written_param(field, is_param_encoded)}={list}"
      report = editor().get("/reports/gaps?{conditions}")
      uploaded = upload("a", conditions)
      product = add_product(if field == "models" { conditions } else { "models=x1&{conditions}" })
      if meant.size < typed.size {
        expect is_refused_for_a_plus(report, field) and is_refused_for_a_plus(uploaded, field)
        expect is_refused_for_a_plus(product, field)
      } else {
        expected = json.object().put(field, Set.of(meant).keys().sorted()).finish()
        expect report.json_at("gaps") == "[{expected}]" and uploaded.json_at("coverage") == expected
        if field == "except_models" {
          expect product.json_at("coverage") == `{"models":["x1"]}`
        } else {
          expect product.json_at("coverage.{field}") == uploaded.json_at("coverage.{field}")
        }

        expect remove_product(product.text_at("id")).status() == 204
        expect remove(uploaded.text_at("id")).status() == 204
      }

      expect writer().get("/manuals").int_at("manuals.size") == 0
    }
  })
}

test "a customer gets the manual for the name that they meant, or is refused if it's in doubt" (
  typed: Typed,
  is_param_encoded: Bool,
) {
  with_server(() => {
    _ = published("general", "")
    for (field, other) in [("model", "region"), ("region", "model")] {
      if typed.meaning() is some(name) {
        _ = published(field, "{field}s={name.percent_encode()}&{other}s=x1")
      }

      asked = "{written_param(field, is_param_encoded)}={typed.written()}"
      for route in [Route.download, :about] {
        reply = ask(route, "{other}=x1&{asked}&made=2024-06-01&version=1")
        if typed.meaning() is none {
          expect is_refused_for_a_plus(reply, field)
        } else {
          expect (if route is :download { reply.body } else { reply.text_at("title") }) == field
        }
      }
    }
  })
}
