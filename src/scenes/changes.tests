// Publishing, replacing and removing manuals.
import tasks
import server/scenarios { checkpoint, count_files_containing, power_loss, start, wait }
import ../clients {
  Route, answer_to, device, editor, held, publish, published, remove, replace_manual, sold, upload,
  writer,
}
import ../main { with_server }

with scenarios

test "a held upload can be published once its overlap is settled" {
  with_server(() => {
    _ = published("x1", "models=x1")
    id = held("eu", "regions=eu")
    refused = publish(id)
    expect refused.status() == 409 and refused.text_at("tie.device.model") == "x1"

    _ = published("both", "models=x1&regions=eu")
    expect answer_to(device("x2", "eu")) == "no_manual"
    expect publish(id).status() == 204
    expect answer_to(device("x2", "eu")) == "eu" and answer_to(device("x1", "eu")) == "both"
    expect publish(id).text_at("error") == "not_held"
  })
}

test "a held upload can be removed, but not replaced" {
  with_server(() => {
    _ = published("first", "")
    id = held("second", "")
    expect replace_manual(id, id).text_at("error") == "not_published"
    expect replace_manual("missing", id).status() == 404
    expect remove(id).status() == 204
    expect remove(id).status() == 404 and publish(id).status() == 404
    expect answer_to(device("x1", "eu")) == "first"
  })
}

test "the manual that settles an overlap can be replaced, but not removed or narrowed" {
  with_server(() => {
    both = published("both", "models=x1&regions=eu")
    _ = published("x1", "models=x1")
    eu = published("eu", "regions=eu")
    refused = remove(both)
    expect refused.status() == 409 and refused.text_at("tie.device.region") == "eu"

    blocker = published("blocker", "models=x1&regions=eu&version_before=2")
    narrower = held("narrower", "models=x1&regions=eu&version_before=2")
    expect remove(blocker).status() == 204
    expect replace_manual(both, narrower).text_at("tie.device.version") == "2.0.0"
    expect answer_to(device("x1", "eu")) == "both"

    revised = held("revised", "models=x1&regions=eu")
    expect replace_manual(both, revised).status() == 204
    expect answer_to(device("x1", "eu")) == "revised"
    expect writer().get("/manuals/{both}").status() == 404

    expect remove(eu).status() == 204 and remove(revised).status() == 204
    expect answer_to(device("x1", "eu")) == "x1"
  })
}

test "a replacement is refused if the two manuals share no device" {
  with_server(() => {
    (aa, bb) = (published("aa", "models=aa"), published("bb", "models=bb"))
    aa2 = held("aa2", "models=aa")
    expect replace_manual(bb, aa2).text_at("error") == "unrelated"  // There'd be a tie too.

    expect remove(aa).status() == 204
    for query in ["", "allow_gap=true"] {
      refused = replace_manual(bb, aa2, query)
      expect refused.status() == 409 and refused.text_at("error") == "unrelated"
    }

    _ = sold("models=bb")
    expect replace_manual(bb, aa2).text_at("error") == "unrelated"  // There'd be a gap too.
    expect answer_to("model=bb&region=us") == "bb"
    expect writer().get("/manuals/{aa2}").text_at("status") == "held"
    expect publish(aa2).status() == 204

    // Ranges that only touch share no device.
    older = published("old", "models=r1&version_before=2")
    current = published("new", "models=r1&version_from=2")
    newer = held("newer", "models=r1&version_from=2")
    expect replace_manual(older, newer).text_at("error") == "unrelated"
    expect replace_manual(current, newer).status() == 204
  })
}

test "a manual can be replaced by one that shares only an unsold device with it" {
  with_server(() => {
    (pair, shifted) = (published("pair", "models=p1,p2"), held("shifted", "models=p2,p3"))
    _ = sold("models=p1")
    expect replace_manual(pair, shifted).text_at("error") == "would_uncover"
    expect replace_manual(pair, shifted, "allow_gap=true").status() == 204
    expect answer_to("model=p1&region=us") == "no_manual"
  })
}

test "a replacement logs both ids and the editor once, and one that's refused logs no deletion" {
  with_server(() => {
    older = published("old", "models=r1&version_before=2")
    current = published("new", "models=r1&version_from=2")
    newer = held("newer", "models=r1&version_from=2")
    since = checkpoint()
    expect replace_manual(older, newer).status() == 409

    client = editor().with_header("idempotency-key", "once")
    for _ in 0..2 {
      expect client.post("/manuals/{newer}/publish?replaces={current}", "").status() == 204
    }

    lines = since.log_lines().filter(line => line.contains(current))
    expect lines.size == 1 and lines[0].contains(newer) and lines[0].words().has("ed")
    expect not since.was_logged(older)
  })
}

test "removing or replacing a manual deletes its file, but not another manual's copy of it" {
  with_server(() => {
    contents = "the first edition's text"
    ids = ["x1", "x2"].map(model => {
      writer().post("/manuals?title=a&filename=a&models={model}", contents, :text).text_at("id")
    })

    expect remove(ids[0]).status() == 204
    wait(1h)
    expect count_files_containing(contents) == 1
      and answer_to(device("x2", "eu"), [:download]) == contents

    expect replace_manual(ids[1], held("second", "models=x2")).status() == 204
    wait(1h)
    expect count_files_containing(contents) == 0 and answer_to(device("x2", "eu")) == "second"
  })
}

test "a removal and an upload that are each safe can't both go through" {
  with_server(() => {
    _ = published("x1", "models=x1")
    both = published("both", "models=x1&regions=eu")
    statuses = simulate(only: [], () => tasks.map_index(2, at => {
      if at == 0 { remove(both).status() } else { upload("eu", "regions=eu").status() }
    }))

    expect statuses == [204, 202] or statuses == [409, 201]
  })
}

test "a customer who asks during a replacement gets one edition or the other" {
  route = each(Route.download, Route.about)
  with_server(() => {
    (first, second) = (published("first", ""), held("second", ""))
    _ = simulate(only: [], () => tasks.map_index(4, at => {
      if at == 0 {
        expect replace_manual(first, second).status() == 204
      } else {
        for rest in ["&made=2024-06-01&version=1", "&made=&version=", ""] {
          expect answer_to("model=x1&region=eu{rest}", [route]) is "first" | "second"
        }
      }
    }))
  })
}

test "whatever fails, a replacement is done whole or not at all, and stays if it was acknowledged" {
  with_server(() => {
    (first, second) = (published("first", ""), held("second", ""))
    reply = simulate(() => replace_manual(first, second))
    power_loss()
    start([])

    is_replaced = answer_to(device("x1", "eu")) == "second"
    if reply.end is :status(204) { expect is_replaced }
    expect writer().get("/manuals/{second}/file").body == "second"
    if is_replaced {
      expect writer().get("/manuals/{first}").status() == 404
    } else {
      expect answer_to(device("x1", "eu")) == "first"
      expect writer().get("/manuals/{second}").text_at("status") == "held"
    }
  })
}
