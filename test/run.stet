// Runs the built server with the largest file and a full catalog. slow/full.stet runs the same with
// a full library. Tests of behavior, races and failures are in src/main.tests.
import exec
import settings
import web

const token = "a-token-for-this-script-alone"
const largest_file = 256 << 20
pub const most_manuals = 10_000
pub const most_products = 2_000

pub fn start() -> exec.Child {
  program = settings.program("PROGRAM") else panic("PROGRAM isn't set")
  options = exec.Start {
    output: :pipe,
    env: [exec.Variable { name: "EDITOR_TOKENS", value: "ed:{token}" }],
    overrides: exec.any_environment(),
  }

  :started(server) = exec.start(program, options) else panic("the server didn't start")
  if Exec.stream(server, :output)?.next() is none { panic("the server didn't start") }
  server
}

pub fn client(url: Url, timeout: Duration) -> web.Client {
  web.Client { site: web.site(url), auth: web.bearer_from_secret(token, url), timeout }
}

pub fn upload(api: web.Client, path: Url, contents: [u8]) -> Text {
  api.post(path, :bytes("application/pdf", contents)).json().at("id").text()
}

pub fn count_in(api: web.Client, path: Url, list: Str) -> Int {
  api.get(path).json().at(list).items().count()
}

pub fn count_held(api: web.Client, report: Url) -> Int {
  var count = 0, from = ""
  loop {
    page = api.get("{report}&from={from}").json()
    count += page.at("held").items().count()
    from = page.at("next").opt_text() else return count
  }
}

fn fetch(api: web.Client, path: Url) -> List<u8> {
  api.request(path, web.Request { max_body: largest_file }).body
}

fn served(api: web.Client, model: Str) -> List<u8> {
  fetch(api, "/manual?model={model}&region=eu&made=2024-06-01&version=100")
}

// No manual has a range of dates, and just the m-models' have a range of versions.
fn ask_with_fewer_details(api: web.Client) {
  if fetch(api, "/manual?model=f3499&region=eu") != "family".bytes
      or fetch(api, "/manual?model=unknown&region=eu") != "revised".bytes
      or fetch(api, "/manual?model=m77&region=eu&version=100") != "m77".bytes {
    panic("a customer who left out a detail got the wrong manual")
  }

  if api.send("/manual?model=m77&region=eu", web.Request {}).status() != 400 {
    panic("the version should be needed")
  }
}

// Each product has three models of its own, and all have the same regions.
fn fill_catalog(api: web.Client) {
  for at in 0..most_products {
    models = "m{at * 3},m{at * 3 + 1},m{at * 3 + 2}"
    _ = api.post("/products?models={models}&regions=eu,uk,us&made_from={1000 + at}-01-01", :empty)
  }

  if api.send("/products?models=extra", web.Request { method: "POST" }).status() != 409 {
    panic("the catalog should be full")
  }
}

fn main() { run(manual_count: 1_000) }

pub fn run(manual_count: Int) {
  url = settings.url("URL") else panic("URL isn't set")
  api = client(url, timeout: 2m)
  var server = start()

  uploads: Url = "/manuals?title=a&filename=a.pdf"
  large = List.filled_by(largest_file, at => u8(at % 251))
  _ = upload(api, "{uploads}&models=large", large)

  // This list nearly fills the 32 KB that a request's head may take.
  family = List.filled_by(3_500, at => "f{at}").join(",")
  _ = upload(api, "{uploads}&models={family}", "family")

  // A model for each manual is the hardest kind of library to cut up evenly.
  model_count = manual_count - 5
  for at in 0..model_count {
    _ = upload(api, "{uploads}&models=m{at}&version_from={at % 50 + 1}", "m{at}")
  }

  // There's one for each first version, and one for all other models.
  if count_in(api, "/reports/gaps", "gaps") != 51 { panic("the gaps weren't merged") }

  // No two of a product's models have the same first version, so each with a manual has its own
  // gap. The rest of the product's models share one.
  fill_catalog(api)
  with_manual = min(model_count, most_products * 3)
  if count_in(api, "/reports/gaps?sold=true", "gaps")
      != with_manual + most_products - with_manual / 3 {
    panic("the sold gaps weren't merged")
  }

  if count_in(api, "/reports/unreachable?sold=true", "unreachable")
      != model_count - with_manual + 2 {
    panic("just the manuals for unsold models should be unreachable")
  }

  // Each of these has to be compared with the whole library. The last two are held.
  general = upload(api, uploads, "general")
  revised = upload(api, uploads, "revised")
  _ = upload(api, "{uploads}&regions=eu", "regional")
  if count_held(api, "/reports/conflicts?limit=50") != 2 { panic("two uploads should be held") }
  if count_held(api, "/reports/conflicts?sold=true") != 2 { panic("both should still be listed") }
  if count_in(api, "/reports/unreachable", "unreachable") != 0 { panic("all should be reachable") }
  if count_in(api, "/manuals?limit=200", "manuals") != 200 { panic("the page should be full") }

  extra = web.Request { method: "POST", body: :bytes("application/pdf", "extra") }
  if manual_count == most_manuals and api.send("{uploads}&models=unknown", extra).status() != 409 {
    panic("the library should be full")
  }

  _ = api.post("/manuals/{revised}/publish?replaces={general}", :empty)

  _ = exec.stop(server, :kill, 0s)
  server = start()
  if served(api, "large") != large { panic("the largest file is damaged") }
  if api.send("/manual?model=large&region=eu", web.Request { method: "HEAD" }).status() != 200
      or api.get("/manual/about?model=large&region=eu").json().at("size").int() != largest_file {
    panic("the largest file should be on offer")
  }

  for (model, contents) in [("m77", "m77"), ("f3499", "family"), ("unknown", "revised")] {
    if served(api, model) != contents.bytes { panic("a device got the wrong manual") }
  }

  ask_with_fewer_details(api)

  removal = web.Request { method: "DELETE" }
  if api.send("/manuals/{revised}", removal).status() != 409 { panic("sold devices need it") }
  _ = api.request("/manuals/{revised}?allow_gap=true", removal)
  if exec.stop(server, :term, 10s) is not :exited(0) { panic("the server didn't stop cleanly") }
}
