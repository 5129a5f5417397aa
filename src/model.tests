// Follows the running server with the small world of sketch.tests, and checks each of its replies.
import json
import server/scenarios { Reply, checkpoint }
import ./clients {
  add_product, answer_to, editor, gaps, publish, query_at, query_of, remove, remove_product,
  replace_manual, upload, writer,
}
import ./sketch { Point, Sketch, Step, best_at, is_sold, partial_questions, points }

// An upload's title and contents are its number.
pub data Model {
  uploads: List<Sketch> = [],
  ids: List<Text> = [],
  published: List<Int> = [],
  held: List<Int> = [],
  products: List<Sketch> = [],
  product_ids: List<Text> = [],
}

fn Model.id(self, number: Int) -> Text { @ids.get(number) else "missing" }

// The ids of the best manuals at a point, if those with these numbers were published.
fn Model.best(self, numbers: [Int], point: Point) -> List<Text> {
  best = best_at(numbers.map(number => @uploads[number]), point)
  best.map(at => @ids[numbers[at.to_int() else panic("best_at gives positions")]]).sorted()
}

fn point_in(device: json.Node) -> Point {
  Point.read(
    device.at("model").text(),
    device.at("region").text(),
    device.at("made").text(),
    device.at("version").text(),
  )
}

// Publishes `wanted` unless that has a tie or a gap that isn't allowed, and checks that the reply
// names one if so.
fn Model.try_to_publish(edit self, wanted: [Int], allows_gap: Bool, reply: Reply) -> Bool {
  if points.all(point => @best(wanted, point).size <= 1) {
    lost = points.filter(point => {
      is_sold(@products, point)
        and not @best(@published, point).is_empty()
        and @best(wanted, point).is_empty()
    })

    if allows_gap or lost.is_empty() {
      @published = wanted
      return true
    }

    expect reply.text_at("error") == "would_uncover"
    expect lost.has(point_in(json.parse(reply.json_at("device")).root()))
    return false
  }

  example = point_in(json.parse(reply.json_at("tie.device")).root())
  has_sold_tie = points.any(point => is_sold(@products, point) and @best(wanted, point).size > 1)
  expect reply.json_at("tie.sold") == "{has_sold_tie}"
    and is_sold(@products, example) == has_sold_tie

  best = @best(wanted, example)
  (first, second) = (reply.text_at("tie.manuals.0"), reply.text_at("tie.manuals.1"))
  expect first != second and best.has(first) and best.has(second)
  false
}

// Removes the product if the catalog has it, and otherwise adds it.
pub fn Model.toggle_product(edit self, drawn: Sketch) {
  product = drawn.as_product()
  if @products.find(product) is some(at) {
    _ = @products.remove(at)
    expect remove_product(@product_ids.remove(at)).status() == 204
  } else {
    reply = add_product(product.query())
    expect query_at(reply, "coverage") == product.query()
    @products.push(product)
    @product_ids.push(reply.text_at("id"))
  }
}

pub fn Model.take_step(edit self, step: Step, allows_gap: Bool = false) {
  (stored, since) = (@published + @held, checkpoint())
  @send(step, allows_gap)

  // The log names each manual that was deleted, once, with who did it and what took its place. It
  // names no other but the one that the request was about.
  subject: Int = match step {
    :upload(_) => @uploads.size - 1
    :publish(number, _) | :remove(number) => number
  }

  for number in stored {
    lines = since.log_lines().filter(line => line.contains(@ids[number]))
    if not (@published + @held).has(number) {
      expect lines.size == 1 and lines[0].words().has("ed") and lines[0].contains(@ids[subject])
    } else if number != subject {
      expect lines.is_empty()
    }
  }
}

fn Model.send(edit self, step: Step, allows_gap: Bool) {
  query = if allows_gap { "allow_gap=true" } else { "" }
  match step {
    :upload(drawn) => {
      number = @uploads.size
      reply = upload("{number}", drawn.query())
      @uploads.push(drawn)
      @ids.push(reply.text_at("id"))
      is_published = @try_to_publish(@published + [number], allows_gap, reply)
      expect reply.status() == if is_published { 201 } else { 202 }
      if not is_published { @held.push(number) }
    }
    :publish(number, replaces) => {
      reply = if replaces is some(other) {
        replace_manual(@id(other), @id(number), query)
      } else {
        publish(@id(number), query)
      }

      if not @held.has(number) {
        expect reply.text_at("error")
          == if @published.has(number) { "not_held" } else { "not_found" }
      } else if replaces is some(other) and not @published.has(other) {
        expect reply.text_at("error")
          == if @held.has(other) { "not_published" } else { "not_found" }
      } else if replaces is some(other) and not @uploads[number].shares_a_point(@uploads[other]) {
        expect reply.status() == 409 and reply.text_at("error") == "unrelated"
      } else {
        is_done = @try_to_publish(
          @published.filter(each => replaces != each) + [Int(number)],
          allows_gap,
          reply,
        )
        expect reply.status() == if is_done { 204 } else { 409 }
        if is_done { @held.retain(each => each != number) }
      }
    }
    :remove(number) => {
      reply = remove(@id(number), query)
      if not (@published + @held).has(number) {
        expect reply.status() == 404
      } else {
        is_done = @try_to_publish(@published.filter(each => each != number), allows_gap, reply)
        expect reply.status() == if is_done { 204 } else { 409 }
        @held.retain(each => each != number)
      }
    }
  }
}

pub fn Model.check_manuals(self) {
  for number, id in @ids {
    shown = writer().get("/manuals/{id}")
    if not (@published + @held).has(number) {
      expect shown.status() == 404
      continue
    }

    expect shown.text_at("status") == if @held.has(number) { "held" } else { "published" }
    expect query_at(shown, "coverage") == @uploads[number].query()
    expect writer().get("/manuals/{id}/file").body == "{number}"
  }
}

// The id of the manual that a customer gets, in a list that's empty if there's none.
fn Model.found_for(self, query: Str) -> List<Text> {
  answer = answer_to(query)
  if answer == "no_manual" { [] } else { [@id(answer.to_int() else -1)] }
}

fn sketches_in(list: json.Node) -> List<Sketch> { list.list(area => Sketch.read(query_of(area))) }

pub fn Model.check_lookups(self) {
  for point in points { expect @found_for(point.query()) == @best(@published, point) }
}

pub fn Model.check_partial_lookups(self) {
  library = @published.map(number => @uploads[number])
  for question in partial_questions {
    if question.needed_in(library) is some(detail) {
      expect answer_to(question.query()) == "400 {detail.name}"
    } else {
      found = @found_for(question.query())
      for point in question.points() { expect found == @best(@published, point) }
    }
  }
}

// A report is about every device, or just those that were sold.
pub table Extent | query: Str {
  any_device     | ""
  sold           | "sold=true"
}

fn Model.counts(self, extent: Extent, point: Point) -> Bool {
  extent is :any_device or is_sold(@products, point)
}

pub fn Model.check_gaps(self, extent: Extent) {
  reported = sketches_in(json.parse(gaps(extent.query)).root())
  for point in points {
    is_missing = @counts(extent, point) and @best(@published, point).is_empty()
    expect reported.count(gap => gap.covers(point)) == if is_missing { 1 } else { 0 }
  }
}

pub fn Model.check_conflicts(self, extent: Extent) {
  report = json.parse(editor().get("/reports/conflicts?{extent.query}").body)
  expect report.at("held").list(each => each.at("manual").at("id").text())
    == @held.map(number => @ids[number])
  for at, number in @held {
    var overlaps = List<(Text, List<Sketch>)>()
    for conflict in report.at("held").item(at).at("conflicts").items() {
      (rival, overlap) = (conflict.at("rival").at("id").text(), sketches_in(conflict.at("overlap")))
      example = point_in(conflict.at("example"))
      expect overlap.any(area => area.covers(example))
      expect @found_for(query_of(conflict.at("example"))) == [rival]
      overlaps.push((rival, overlap))
    }

    for point in points {
      best = @best(@published + [number], point)
      rivals =
        overlaps.filter(((_, areas)) => areas.any(area => area.covers(point))).map(((id, _)) => id)
      expect rivals
        == best.filter(id => @counts(extent, point) and best.size > 1 and id != @ids[number])
    }
  }
}

pub fn Model.check_unreachable(self, extent: Extent) {
  counted = points.filter(point => @counts(extent, point))
  reached = counted.flat_map(point => @best(@published, point))
  expected = @published.sorted().filter(number => not reached.has(@ids[number]))
  report = json.parse(editor().get("/reports/unreachable?{extent.query}").body)
  expect report.at("unreachable").items().count() == expected.size
  for at, number in expected {
    hidden = report.at("unreachable").item(at)
    expect hidden.at("manual").at("id").text() == @ids[number]
    expect query_of(hidden.at("coverage")) == @uploads[number].query()
    covered = counted.filter(point => @uploads[number].covers(point))
    if covered.is_empty() {
      expect hidden.at("reason").text() == "not_sold"
      expect not hidden.json().contains("example") and not hidden.json().contains("served_instead")
      continue
    }

    expect hidden.at("reason").opt_text() == if extent is :sold { some("overridden") } else { none }
    expect covered.has(point_in(hidden.at("example")))
    expect @found_for(query_of(hidden.at("example")))
      == [hidden.at("served_instead").at("id").text()]
  }
}
