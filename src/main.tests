// These tests run the real server on a simulated network, disk and clock.
import server/scenarios { TestClient, anonymous, as_user }

with scenarios

fn with_server(scene: fn()) {
  tokens = [
    "WRITER_TOKENS=wendy:[REDACTED]wendy", "EDITOR_TOKENS=ed:[REDACTED]ed",
  ]
  scenarios.run(main, settings: tokens, scene)
}

fn signed_in(name: Str) -> TestClient {
  as_user(name).with_header("authorization", "Bearer [REDACTED]{name}")
}

fn writer() -> TestClient { signed_in("wendy") }
fn editor() -> TestClient { signed_in("ed") }

test "writers and editors can upload, and nobody else can" {
  with_server(() => {
    path = "/manuals?title=Guide&filename=guide.txt"
    expect writer().post(path, "Plug it in.", :text).int_at("size") == 11
    expect editor().post(path, "Turn it on", :text).int_at("size") == 10
    expect anonymous().post(path, "Drop it.", :text).status() == 401
    expect signed_in("mallory").post(path, "Drop it.", :text).status() == 401
  })
}

test "an upload needs a title, a filename and some contents" {
  with_server(() => {
    expect writer().post("/manuals?title=+&filename=a", "a", :text).text_at("field") == "title"
    expect writer().post("/manuals?title=a", "a", :text).text_at("field") == "filename"
    expect writer().post("/manuals?title=a&filename=a", "", :text).text_at("error") == "empty_file"
  })
}
