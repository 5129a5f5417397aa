// The reports of gaps, conflicts and unreachable manuals, on all devices and on sold ones.
import json
import server/scenarios
import ../clients { editor, gaps, held, publish, published, query_at, remove, sell_televisions }
import ../main { with_server }

with scenarios

test "gaps are reported as conditions, within the scope that's asked for" {
  with_server(() => {
    expect gaps("") == `[{}]`
    _ = published("x1", "models=x1&version_from=2")
    _ = published("x2", "models=x2&version_from=2")
    _ = held("eu", "regions=eu")
    expect gaps("")
      == `[{"models":["x1","x2"],"version_before":"2.0.0"},{"except_models":["x1","x2"]}]`
    expect gaps("models=x1,x3&version_from=3") == `[{"models":["x3"],"version_from":"3.0.0"}]`

    _ = published("fill", "models=x1,x2&version_before=2.0.0")
    expect gaps("models=x1,x2") == "[]"
    expect editor().get("/reports/gaps?model=x1").status() == 400
  })
}

test "with sold=true, the gaps are just the sold devices that have no manual" {
  with_server(() => {
    expect gaps("sold=true") == "[]"
    _ = sell_televisions()
    expect gaps("") == `[{}]`
    expect gaps("sold=true&regions=de")
      == `[{"models":["tv43","tv55"],"regions":["de"],"made_from":"2023-01-01"}]`

    _ = published("base", "models=tv43,tv55&regions=de,uk,us")
    expect gaps("sold=true") == `[{"models":["tv55"],"regions":["jp"],"made_from":"2024-01-01"}]`
    expect gaps("sold=true&regions=de") == "[]"
  })
}

test "a held upload's conflicts shrink as they're settled" {
  with_server(() => {
    _ = published("x1", "models=x1")
    x2 = published("x2", "models=x2")
    id = held("eu", "regions=eu,uk")
    expect editor().get("/reports/conflicts").int_at("held.0.conflicts.size") == 2

    expect remove(x2).status() == 204
    _ = published("uk", "models=x1&regions=uk")
    report = editor().get("/reports/conflicts")
    expect report.int_at("held.size") == 1 and report.text_at("held.0.manual.id") == id
    expect report.int_at("held.0.conflicts.size") == 1
    expect report.text_at("held.0.conflicts.0.rival.title") == "x1"
    expect report.text_at("held.0.conflicts.0.example.region") == "eu"
    expect report.json_at("held.0.conflicts.0.overlap") == `[{"models":["x1"],"regions":["eu"]}]`

    _ = published("rest", "models=x1&regions=eu")
    expect editor().get("/reports/conflicts").json_at("held.0.conflicts") == "[]"
    expect publish(id).status() == 204
    expect editor().get("/reports/conflicts").json_at("held") == "[]"
  })
}

test "with sold=true, every held upload is listed, with just its ties on sold devices" {
  with_server(() => {
    _ = sell_televisions()
    _ = published("recent", "models=tv43,tv55&regions=de,uk,us&made_from=2022-01-01")
    _ = held("british", "models=tv43&regions=uk")
    _ = held("large", "models=tv55&regions=uk,us")
    expect editor().get("/reports/conflicts").int_at("held.0.conflicts.size") == 1

    report = editor().get("/reports/conflicts?sold=true")
    expect report.int_at("held.size") == 2 and report.text_at("held.0.manual.title") == "british"
    expect report.json_at("held.0.conflicts") == "[]"
      and report.int_at("held.1.conflicts.size") == 1
    expect report.text_at("held.1.conflicts.0.rival.title") == "recent"
    expect report.json_at("held.1.conflicts.0.overlap")
      == `[{"models":["tv55"],"regions":["us"],"made_from":"2023-01-01"}]`
    expect query_at(report, "held.1.conflicts.0.example")
      == "model=tv55&region=us&made=2023-01-01&version=0.0.0"
  })
}

test "a manual is unreachable once others cover all of it between them" {
  with_server(() => {
    _ = published("general", "models=x1")
    _ = held("duplicate", "models=x1")
    _ = published("early", "models=x1&made_before=2024-02-29")
    _ = published("late", "models=x1&made_from=2024-03-01")
    expect editor().get("/reports/unreachable").json_at("unreachable") == "[]"

    leap_day = published("leap", "models=x1&made_from=2024-02-29&made_before=2024-03-01")
    report = editor().get("/reports/unreachable")
    expect report.int_at("unreachable.size") == 1
    expect report.text_at("unreachable.0.manual.title") == "general"
    expect report.text_at("unreachable.0.served_instead.title") == "early"
    expect not report.contains("reason")

    expect remove(leap_day).status() == 204
    expect editor().get("/reports/unreachable").json_at("unreachable") == "[]"
  })
}

test "a copy of an unreachable manual ties for no device, so it's published and reported" {
  with_server(() => {
    _ = published("general", "")
    eu = published("eu", "regions=eu")
    _ = published("elsewhere", "except_regions=eu")
    _ = published("copy", "")
    expect editor().get("/reports/unreachable").int_at("unreachable.size") == 2
    expect remove(eu).text_at("error") == "tie"
  })
}

test "with sold=true, a manual that no sold device gets is unreachable, with the reason" {
  with_server(() => {
    typo = published("typo", "models=tv-55")
    alone = editor().get("/reports/unreachable?sold=true").json_at("unreachable.0")
    mention = json.object().put("id", typo).put("title", "typo").finish()
    expect alone == `{"manual":` + mention + `,"coverage":{"models":["tv-55"]},"reason":"not_sold"}`

    _ = sell_televisions()
    _ = published("base", "models=tv43,tv55&regions=de,uk,us")
    _ = published("recent", "models=tv43,tv55&regions=de,uk,us&made_from=2022-01-01")
    expect editor().get("/reports/unreachable").json_at("unreachable") == "[]"

    report = editor().get("/reports/unreachable?sold=true")
    expect report.int_at("unreachable.size") == 2 and report.json_at("unreachable.0") == alone
    expect report.text_at("unreachable.1.manual.title") == "base"
    expect report.text_at("unreachable.1.reason") == "overridden"
    expect report.text_at("unreachable.1.served_instead.title") == "recent"
    expect query_at(report, "unreachable.1.example")
      == "model=tv43&region=de&made=2023-01-01&version=0.0.0"
  })
}
