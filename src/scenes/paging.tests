// The lists that come in pages: manuals, products and conflicts.
import json
import server/scenarios { Reply, kill, start }
import ../clients {
  editor, held, product_ids, published, remove, remove_product, sold, upload, writer,
}
import ../main { with_server }

with scenarios

test "manuals are listed in pages, oldest first" {
  with_server(() => {
    for model in ["x1", "x2", "x3"] { _ = upload(model, "models={model}") }
    first = writer().get("/manuals?limit=2")
    expect first.int_at("manuals.size") == 2 and first.text_at("manuals.0.title") == "x1"
    last = writer().get("/manuals?limit=2&from={first.text_at("next")}")
    expect last.int_at("manuals.size") == 1 and last.text_at("manuals.0.title") == "x3"
  })
}

test "products are listed in pages, oldest first" {
  with_server(() => {
    ids = ["x1", "x2", "x3"].map(model => sold("models={model}"))
    first = writer().get("/products?limit=2")
    last = writer().get("/products?limit=2&from={first.text_at("next")}")
    expect product_ids(first) == ids[..2] and product_ids(last) == ids[2..]
    expect not last.contains(`"next"`)
  })
}

test "the report of conflicts comes in pages, which have each held upload once" {
  with_server(() => {
    var expected = List<(Text, Text)>()
    for model in ["x1", "x2", "x3", "x4", "x5"] {
      rival = published(model, "models={model}")
      expected.push((held(model, "models={model}"), rival))
    }

    _ = published("last", "models=x6")
    var found = List<(Text, Text)>(), from = ""
    for size in [2, 2, 1] {
      page = editor().get("/reports/conflicts?limit=2&from={from}")
      expect page.int_at("held.size") == size and page.body.contains(`"next"`) == (size == 2)
      for at in 0..size {
        found.push(
          (page.text_at("held.{at}.manual.id"), page.text_at("held.{at}.conflicts.0.rival.id"))
        )
      }

      if size == 2 { from = page.text_at("next") }
    }

    expect found == expected
  })
}

fn held_titles(page: Reply) -> List<Text> {
  json.parse(page.body).at("held").list(upload => upload.at("manual").at("title").text())
}

test "the list of manuals and the report of conflicts take each other's `next`" {
  with_server(() => {
    _ = published("a", "models=x1")
    for title in ["b", "c", "d"] { _ = held(title, "models=x1") }
    next = writer().get("/manuals?limit=2").text_at("next")
    expect held_titles(editor().get("/reports/conflicts?from={next}")) == ["c", "d"]

    first = editor().get("/reports/conflicts?limit=2")
    expect held_titles(first) == ["b", "c"]
    rest = writer().get("/manuals?from={first.text_at("next")}")
    expect rest.int_at("manuals.size") == 1 and rest.text_at("manuals.0.title") == "d"
  })
}

table Listed | path: Str            | field: Str | id_at: Str  | removal: Str {
  manuals    | "/manuals"           | "manuals"  | "id"        | "/manuals"
  products   | "/products"          | "products" | "id"        | "/products"
  conflicts  | "/reports/conflicts" | "held"     | "manual.id" | "/manuals"
}

fn Listed.page(self, from: Str) -> Reply {
  editor().get("{@path}?limit=2&from={from.percent_encode()}")
}

fn Listed.refuses(self, from: Str) -> Bool {
  reply = @page(from)
  reply.status() == 400 and reply.text_at("field") == "from"
}

// Gives each list at least two pages.
fn fill_lists() {
  for _ in 0..5 {
    _ = upload("a", "models=a")
    _ = sold("models=a")
  }
}

test "a `from` that can't be read is refused, and a real one outlasts its item and a restart" {
  list = each(Listed.all)
  with_server(() => {
    fill_lists()
    first = editor().get("{list.path}?limit=2")
    next = first.text_at("next")
    expect list.refuses("junk") and list.refuses(next[..next.size - 3])
    expect list.refuses("{next}\n")
    expect list.page("").body == first.body

    second = list.page(next).body
    last_id = first.text_at("{list.field}.1.{list.id_at}")
    expect editor().delete("{list.removal}/{last_id}").status() == 204
    kill()
    start([])
    expect list.page(next).body == second
  })
}

// What may be sent as `from` in place of a `next`.
type Slip =
  | cut_end(u8)
  | cut_start(u8)
  | changed(u8)
  | added(Char)
  | other_text(Text)
  | last_id
  | other_table

test "no `from` but a list's own `next` is accepted" (list: Listed, slip: Slip) {
  with_server(() => {
    fill_lists()
    first = list.page("")
    next = first.text_at("next")
    from: Text = match slip {
      :cut_end(at) => next[..Int(at) % next.size]
      :cut_start(at) => next[Int(at) % next.size..]
      :changed(position) => {
        at = Int(position) % next.size
        "{next[..at]}{if next[at] == 'M' { "N" } else { "M" }}{next[at + 1..]}"
      }
      :added(char) => "{next}{char}"
      :other_text(text) => text
      :last_id => first.text_at("{list.field}.1.{list.id_at}")
      :other_table => {
        other = if list is :products { Listed.manuals } else { Listed.products }
        other.page("").text_at("next")
      }
    }

    expect list.refuses(from) == (from != "" and from != next)
  })
}

test "a real `next` gives what follows it, and junk is refused, whichever items are left" (
  list: Listed,
  is_kept: [Bool; 5],
) {
  with_server(() => {
    fill_lists()
    next = list.page("").text_at("next")
    all = if list is :products { Listed.products } else { Listed.manuals }
    rows = editor().get(all.path)
    first_of_second_page = if list is :conflicts { 3 } else { 2 }
    var expected = List<Text>()
    for at, keeps in is_kept {
      id = rows.text_at("{all.field}.{at}.id")
      if not keeps {
        removal = if list is :products { remove_product(id) } else { remove(id, "allow_gap=true") }
        expect removal.status() == 204
      } else if at >= first_of_second_page {
        expected.push(id)
      }
    }

    page = editor().get("{list.path}?from={next}")
    size = page.int_at("{list.field}.size")
    expect List.filled_by(size, at => page.text_at("{list.field}.{at}.{list.id_at}")) == expected
    expect list.refuses("junk")
      and [1, 2, 3, 4].all(count => list.refuses(next[..next.size - count]))
  })
}
