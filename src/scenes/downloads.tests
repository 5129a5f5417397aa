// Sending a manual's file, even when it's missing or damaged on disk.
import server/scenarios { anonymous, kill, main_host, remove_file, start, write_file }
import ../clients { Route, ask, device, held, published, replace_manual, writer }
import ../main { with_server }

with scenarios

test "a file comes back byte for byte" {
  with_server(() => {
    contents = List.filled_by(70_000, at => u8(at % 256))
    id = writer().call_with_bytes("POST", "/manuals?title=a&filename=a.pdf", contents).text_at("id")
    reply = writer().get("/manuals/{id}/file")
    expect reply.bytes() == contents
    expect reply.header("content-disposition").contains("a.pdf")
    expect writer().get("/manuals/missing/file").status() == 404
  })
}

test "an uploaded page can't run in a customer's browser, or add headers" {
  with_server(() => {
    client = writer().with_header("content-type", "text/html")
    path = "/manuals?title=a&filename=a%22%0D%0Ax-evil:+1"
    expect client.call_with_bytes("POST", path, "<script></script>").status() == 201
    reply = ask(:download, device("x1", "eu"))
    expect reply.status() == 200 and reply.header("content-type").starts_with("text/plain")
    expect reply.header("content-disposition").contains("x-evil")
  })
}

test "a download can be resumed or kept in a cache, until its manual is replaced" {
  with_server(() => {
    query = "model=x1&region=eu"
    first = published("0123456789", "models=x1")
    etag = ask(:download, query).header("etag")
    resuming = anonymous().with_header("range", "bytes=4-").with_header("if-range", etag)
    caching = anonymous().with_header("if-none-match", etag)
    rest = ask(:download, query, resuming)
    expect rest.status() == 206 and rest.body == "456789"
    expect ask(:download, query, caching).status() == 304

    expect replace_manual(first, held("abcdefghij", "models=x1")).status() == 204
    for customer in [resuming, caching] {
      whole = ask(:download, query, customer)
      expect whole.status() == 200 and whole.body == "abcdefghij"
    }
  })
}

// The path of the stored file that has these contents, and all of its bytes.
fn file_on_disk(contents: [u8]) -> (Text, List<u8>) {
  found = main_host().edit_disk(disk => {
    disk.files.entry_list().filter(file => file.value.starts_with(contents))
  })

  expect found.size == 1
  (found[0].key, found[0].value)
}

test "while a manual's file is missing or has the wrong length, it's described but not sent" {
  route = each(Route.all)
  while_damaged = if route is :about { 200 } else { 503 }
  (gone, kept) = ("model=gone&region=us", "model=kept&region=us")
  contents = List.filled_by(150_000, at => u8(at % 251))
  with_server(() => {
    uploads = "/manuals?title=gone&filename=gone.pdf&models=gone"
    expect writer().call_with_bytes("POST", uploads, contents).status() == 201
    _ = published("kept", "models=kept")
    _ = published("updated", "models=r1&version_from=2")
    expect ask(route, gone).status() == 200
    described = ask(:about, gone)
    expect described.int_at("size") == 150_000

    expect ask(route, "model=z9&region=us").status() == 404
    expect ask(route, "model=r1&region=us").status() == 400
    expect ask(route, "model=r1&region=us&version=2").status() == 200

    (path, bytes) = file_on_disk(contents)
    remove_file(path)
    expect ask(route, gone).status() == while_damaged and ask(route, kept).status() == 200
    expect ask(:about, gone).body == described.body

    kill()
    start([])
    expect ask(route, gone).status() == while_damaged and ask(route, kept).status() == 200

    write_file(path, bytes[..bytes.size - 5])
    expect ask(route, gone).status() == while_damaged
    write_file(path, concat([bytes, "x"]))
    expect ask(route, gone).status() == while_damaged

    write_file(path, bytes)
    expect ask(route, gone).status() == 200
    expect ask(:download, gone).bytes() == contents
  })
}

type Damage = removed | cut_to(u32) | cut_by(u8) | grown_by(u8)

test "whatever a file's length on disk, a download and its HEAD both answer, or both get 503" (
  damage: Damage,
) {
  // The store checks a file in blocks of 64 KiB.
  contents = List.filled_by(each(30, 150_000), at => u8(at % 251))
  with_server(() => {
    expect writer().call_with_bytes("POST", "/manuals?title=a&filename=a", contents).status() == 201
    (path, bytes) = file_on_disk(contents)
    left: List<u8>? = match damage {
      :removed => none
      :cut_to(size) => copy bytes.first_items(size)
      :cut_by(count) => copy bytes[..bytes.size - min(Int(count), bytes.size)]
      :grown_by(count) => bytes + List.filled(count, u8(0))
    }

    described = ask(:about, "model=x1&region=eu")
    if left is some(changed) { write_file(path, changed) } else { remove_file(path) }
    sent = ask(:download, "model=x1&region=eu")
    head = ask(:head, "model=x1&region=eu")
    expect head.status() == sent.status()
    if left == bytes {
      expect sent.status() == 200 and sent.bytes() == contents
    } else {
      expect sent.status() == 503
    }

    about = ask(:about, "model=x1&region=eu")
    expect about.status() == 200 and about.body == described.body
    expect about.int_at("size") == contents.size
  })
}

test "a header that rules out sending the file is answered even while the file is missing" {
  with_server(() => {
    _ = published("gone", "")
    query = "model=x1&region=eu"
    etag = ask(:download, query).header("etag")
    remove_file(file_on_disk("gone").0)
    resuming = anonymous().with_header("if-range", etag)
    for route in [Route.download, :head] {
      expect ask(route, query, anonymous().with_header("if-none-match", etag)).status() == 304
      expect ask(route, query, anonymous().with_header("if-match", `"other"`)).status() == 412

      // These would be sent some of the file.
      for customer in [
        anonymous().with_header("if-none-match", `"other"`),
        anonymous().with_header("if-match", etag),
        resuming.with_header("range", "bytes=2-"),
      ] {
        expect ask(route, query, customer).status() == 503
      }
    }

    expect ask(:download, query, resuming.with_header("range", "bytes=99-")).status() == 416
  })
}
