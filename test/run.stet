// Runs the built server at its limits: the largest file, and a full library. Tests of behavior,
// races and failures are in src/main.tests.
import exec
import settings
import web

const token = "a-token-for-this-script-alone"
const largest_file = 256 << 20
const most_manuals = 10_000

fn start() -> exec.Child {
  program = settings.program("PROGRAM") else panic("PROGRAM isn't set")
  options = exec.Start {
    output: :pipe,
    env: [exec.Variable { name: "EDITOR_TOKENS", value: "ed:{token}" }],
    overrides: exec.any_environment(),
  }

  :started(server) = exec.start(program, options) else panic("the server didn't start")
  if Exec.stream(server, :output)?.next() is none { panic("the server didn't start") }
  server
}

fn upload(api: web.Client, path: Url, contents: [u8]) -> Text {
  api.post(path, :bytes("application/pdf", contents)).json().at("id").text()
}

fn count_in(api: web.Client, path: Url, list: Str) -> Int {
  api.get(path).json().at(list).items().count()
}

fn count_held(api: web.Client) -> Int {
  var count = 0, from = ""
  loop {
    page = api.get("/reports/conflicts?from={from}").json()
    count += page.at("held").items().count()
    from = page.at("next").opt_text() else return count
  }
}

fn served(api: web.Client, model: Str) -> List<u8> {
  path: Url = "/manual?model={model}&region=eu&made=2024-06-01&version=100"
  api.request(path, web.Request { max_body: largest_file }).body
}

fn main() {
  url = settings.url("URL") else panic("URL isn't set")
  api = web.Client { site: web.site(url), auth: web.bearer_from_secret(token, url), timeout: 2m }
  var server = start()

  uploads: Url = "/manuals?title=a&filename=a.pdf"
  large = List.filled_by(largest_file, at => u8(at % 251))
  _ = upload(api, "{uploads}&models=large", large)

  // This list nearly fills the 32 KB that a request's head may take.
  family = List.filled_by(3_500, at => "f{at}").join(",")
  _ = upload(api, "{uploads}&models={family}", "family")

  // A model for each manual is the hardest kind of library to cut up evenly.
  for at in 0..most_manuals - 5 {
    _ = upload(api, "{uploads}&models=m{at}&version_from={at % 50 + 1}", "m{at}")
  }

  // There's one for each first version, and one for all other models.
  if count_in(api, "/reports/gaps", "gaps") != 51 { panic("the gaps weren't merged") }

  // Each of these has to be compared with the whole library. The last two are held.
  general = upload(api, uploads, "general")
  revised = upload(api, uploads, "revised")
  _ = upload(api, "{uploads}&regions=eu", "regional")
  if count_held(api) != 2 { panic("two uploads should be held") }
  if count_in(api, "/reports/unreachable", "unreachable") != 0 { panic("all should be reachable") }
  if count_in(api, "/manuals?limit=200", "manuals") != 200 { panic("the page should be full") }

  extra = web.Request { method: "POST", body: :bytes("application/pdf", "extra") }
  if api.send("{uploads}&models=unknown", extra).status() != 409 {
    panic("the library should be full")
  }

  _ = api.post("/manuals/{revised}/publish?replaces={general}", :empty)

  _ = exec.stop(server, :kill, 0s)
  server = start()
  if served(api, "large") != large { panic("the largest file is damaged") }
  for (model, contents) in [("m77", "m77"), ("f3499", "family"), ("unknown", "revised")] {
    if served(api, model) != contents.bytes { panic("a device got the wrong manual") }
  }

  _ = api.request("/manuals/{revised}", web.Request { method: "DELETE" })
  if exec.stop(server, :term, 10s) is not :exited(0) { panic("the server didn't stop cleanly") }
}
