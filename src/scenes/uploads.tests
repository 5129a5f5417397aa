// Uploading a manual: what's stored, and when it's held.
import tasks
import server/scenarios { Reply, power_loss, start }
import ../clients { answer_to, device, held, published, query_at, upload, writer }
import ../main { with_server }
import ../sketch { Sketch, points }

with scenarios

test "an upload needs a title, a filename and some contents" {
  with_server(() => {
    expect writer().post("/manuals?title=+&filename=a", "a", :text).text_at("field") == "title"
    expect writer().post("/manuals?title=a", "a", :text).text_at("field") == "filename"
    expect writer().post("/manuals?title=a&filename=a", "", :text).text_at("error") == "empty_file"
  })
}

test "a title or a filename of over 200 characters is refused" {
  with_server(() => {
    title = "é".repeat(200)
    path = "/manuals?title={title.percent_encode()}"
    expect writer().post("{path}&filename=a", "a", :text).status() == 201
    for (too_long, field) in [
      ("{path}{"é".percent_encode()}&filename=a", "title"),
      ("/manuals?title=a&filename={"a".repeat(201)}", "filename"),
    ] {
      refused = writer().post(too_long, "a", :text)
      expect refused.status() == 400 and refused.text_at("field") == field
    }

    listed = writer().get("/manuals")
    expect listed.int_at("manuals.size") == 1 and listed.text_at("manuals.0.title") == title
  })
}

test "a manual keeps its conditions, in one spelling" {
  with_server(() => {
    id = upload("a", "models=X2,+x1,x2,x3&except_models=X3&except_regions=US").text_at("id")
    shown = writer().get("/manuals/{id}")
    expect shown.json_at("coverage") == `{"models":["x1","x2"],"except_regions":["us"]}`
    expect shown.text_at("uploaded_by") == "wendy"

    expect upload("b", "made_from=2024-02-29&made_before=9999-12-31").json_at("coverage")
      == `{"made_from":"2024-02-29","made_before":"9999-12-31"}`
    expect upload("c", "version_from=1.9&version_before=1.10").json_at("coverage")
      == `{"version_from":"1.9.0","version_before":"1.10.0"}`
    expect upload("d", "version_from=0&made_from=0000-01-01").json_at("coverage") == `{}`
  })
}

test "conditions are shown as they were sent, and cover the devices that meet them" (
  drawn: Sketch,
) {
  with_server(() => {
    expect query_at(upload("a", drawn.query()), "coverage") == drawn.query()
    for point in points {
      expect answer_to(point.query()) == if drawn.covers(point) { "a" } else { "no_manual" }
    }
  })
}

test "an upload that partly overlaps another is held, with a device that both cover" {
  with_server(() => {
    older = published("older", "models=x1,x2&made_before=2024-06-02&version_from=2.1")
    reply = upload("newer", "models=x2,x3&regions=eu&made_from=2024-06-01")
    expect reply.status() == 202
    expect reply.json_at("tie.device")
      == `{"model":"x2","region":"eu","made":"2024-06-01","version":"2.1.0"}`
    tied = [reply.text_at("tie.manuals.0"), reply.text_at("tie.manuals.1")]
    expect tied.sorted() == [older, reply.text_at("id")]
  })
}

test "a tie's example has a made-up model that the conditions don't leave out" {
  with_server(() => {
    _ = published("first", "except_models=other&regions=eu")
    reply = upload("second", "except_models=other&regions=eu")
    expect reply.status() == 202 and reply.json_at("tie.sold") == "false"
    expect reply.text_at("tie.device.model") == "other-2"
    expect reply.text_at("tie.device.region") == "eu"
  })
}

test "the same coverage is a tie, and ranges that only touch aren't" {
  with_server(() => {
    _ = published("v1", "version_from=1&version_before=2")
    _ = published("v2", "version_from=2")
    _ = held("again", "version_from=2.0.0")
  })
}

test "an overlap is allowed once more specific manuals cover all of it" {
  with_server(() => {
    _ = published("x1", "models=x1")
    _ = published("early", "models=x1&regions=eu&version_before=2")
    expect upload("eu", "regions=eu").text_at("tie.device.version") == "2.0.0"
    _ = published("late", "models=x1&regions=eu&version_from=2")
    _ = published("eu", "regions=eu")  // The copy that's held doesn't count against it.
  })
}

test "when conflicting uploads arrive together, just one is published" {
  with_server(() => {
    rivals = ["models=x1", "regions=eu", "version_from=2"]
    statuses = simulate(only: [], () => tasks.map_index(3, at => upload("a", rivals[at]).status()))
    expect statuses.sorted() == [201, 202, 202]
  })
}

fn upload_once(title: Str) -> Reply {
  client = writer().with_header("idempotency-key", title)
  client.post("/manuals?title={title}&filename=a.txt&models=x1", title, :text)
}

test "whatever fails, an acknowledged upload is kept, and a retry doesn't save it twice" {
  with_server(() => {
    replies = simulate(() => tasks.map_index(2, at => upload_once("edition{at}")))
    retries = tasks.map_index(2, at => upload_once("edition{at}"))
    power_loss()
    start([])

    expect retries.map(retry => retry.status()).sorted() == [201, 202]
    expect writer().get("/manuals").int_at("manuals.size") == 2
    for at, retry in retries {
      id = retry.text_at("id")
      if replies[at].end is :status(201 | 202) { expect replies[at].text_at("id") == id }
      expect writer().get("/manuals/{id}/file").body == "edition{at}"
      if retry.status() == 201 {
        expect answer_to(device("x1", "eu"), [:download]) == "edition{at}"
      }
    }
  })
}
