// Checks that the built server takes the largest file, and still has all of it after a kill.
import web
import ./harness { most_file_bytes, uploads }

fn main() {
  api = harness.client()
  var server = harness.start()
  large = List.filled_by(most_file_bytes, at => u8(at % 251))
  _ = harness.upload(api, "{uploads}&models=large", large)

  server = harness.restart_after_a_kill(server)
  if harness.download(api, "/manual?model=large&region=eu&made=2024-06-01&version=100") != large {
    panic("the largest file is damaged")
  }

  if api.send("/manual?model=large&region=eu", web.Request { method: "HEAD" }).status() != 200
      or api.get("/manual/about?model=large&region=eu").json().at("size").int() != most_file_bytes {
    panic("the largest file should be on offer")
  }

  harness.stop(server)
}
