// What the scripts need to run the built server and call it. They check only what takes the real
// program, such as its largest inputs. Tests of behavior, races and failures are in src/.
import exec
import settings
import web

const token = "a-token-for-this-script-alone"
pub const most_file_bytes = 256 << 20
pub const most_manuals = 10_000
pub const most_products = 2_000

pub fn start() -> exec.Child {
  program = settings.program("PROGRAM") else panic("PROGRAM isn't set")
  options = exec.Start {
    output: :pipe,
    env: [exec.Variable { name: "EDITOR_TOKENS", value: "ed:{token}" }],
    overrides: exec.any_environment(),
  }

  :started(server) = exec.start(program, options) else panic("the server didn't start")
  if Exec.stream(server, :output)?.next() is none { panic("the server didn't start") }
  server
}

pub fn restart_after_a_kill(take server: exec.Child) -> exec.Child {
  _ = exec.stop(server, :kill, 0s)
  start()
}

pub fn stop(take server: exec.Child) {
  if exec.stop(server, :term, 10s) is not :exited(0) { panic("the server didn't stop cleanly") }
}

// An editor, who may use every route.
pub fn client(timeout: Duration = 2m) -> web.Client {
  url = settings.url("URL") else panic("URL isn't set")
  web.Client { site: web.site(url), auth: web.bearer_from_secret(token, url), timeout }
}

// The path of an upload, to which its conditions can be added.
pub const uploads: Url = "/manuals?title=a&filename=a.pdf"

pub fn upload(api: web.Client, path: Url, contents: [u8]) -> Text {
  api.post(path, :bytes("application/pdf", contents)).json().at("id").text()
}

pub fn download(api: web.Client, path: Url) -> List<u8> {
  api.request(path, web.Request { max_body: most_file_bytes }).body
}

pub fn count_in(api: web.Client, path: Url, list: Str) -> Int {
  api.get(path).json().at(list).items().count()
}

pub fn count_held(api: web.Client, report: Url) -> Int {
  var count = 0, from = ""
  loop {
    page = api.get("{report}&from={from}").json()
    count += page.at("held").items().count()
    from = page.at("next").opt_text() else return count
  }
}
