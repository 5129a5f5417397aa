// Requests that the tests of the whole server share.
import json
import server/scenarios { Reply, TestClient, anonymous, as_user }

pub fn signed_in(name: Str) -> TestClient {
  as_user(name).with_header("authorization", "Bearer [REDACTED]{name}")
}

pub fn writer() -> TestClient { signed_in("wendy") }

pub fn editor() -> TestClient { signed_in("ed") }

// Uploads a manual whose contents are its title.
pub fn upload(title: Str, conditions: Str) -> Reply {
  writer().post("/manuals?title={title}&filename={title}.txt&{conditions}", title, :text)
}

// These upload a manual that has to be published, or has to be held, and return its id.
pub fn published(title: Str, conditions: Str) -> Text {
  reply = upload(title, conditions)
  expect reply.status() == 201 and reply.text_at("status") == "published"
  reply.text_at("id")
}

pub fn held(title: Str, conditions: Str) -> Text {
  reply = upload(title, conditions)
  expect reply.status() == 202 and reply.text_at("status") == "held"
  reply.text_at("id")
}

pub fn publish(id: Str, query: Str = "") -> Reply {
  editor().post("/manuals/{id}/publish?{query}", "")
}

pub fn remove(id: Str, query: Str = "") -> Reply { editor().delete("/manuals/{id}?{query}") }

pub fn replace_manual(old_id: Str, new_id: Str, query: Str = "") -> Reply {
  publish(new_id, "replaces={old_id}&{query}")
}

pub fn add_product(conditions: Str) -> Reply { editor().post("/products?{conditions}", "") }

// Adds a product, and returns its id.
pub fn sold(conditions: Str) -> Text {
  reply = add_product(conditions)
  expect reply.status() == 201
  reply.text_at("id")
}

// Adds two products that overlap, and returns their ids. The older is both televisions in de and us
// from 2023, and the newer is the tv55 in de and jp from 2024.
pub fn sell_televisions() -> (Text, Text) {
  (
    sold("models=TV43,tv55&regions=de,us&made_from=2023-01-01"),
    sold("models=tv55&regions=de,jp&made_from=2024-01-01"),
  )
}

pub fn remove_product(id: Str) -> Reply { editor().delete("/products/{id}") }

pub fn product_ids(page: Reply) -> List<Text> {
  json.parse(page.body).at("products").list(product => product.at("id").text())
}

pub fn gaps(scope: Str) -> Text { editor().get("/reports/gaps?{scope}").json_at("gaps") }

// Writes conditions or a device from a reply as a query, with each field under its own name.
pub fn query_of(shown: json.Node) -> Text {
  var params = List<Text>()
  for field in shown.entries() {
    value = field.value
    texts = if value.as_text() is some(text) {
      [Text(text)]
    } else {
      value.list(item => item.text())
    }

    params.push("{field.name}={texts.map(text => text.percent_encode()).join(",")}")
  }

  params.join("&")
}

pub fn query_at(reply: Reply, path: Str) -> Text {
  query_of(json.parse(reply.json_at(path)).root())
}

// A query with all four of a device's details.
pub fn device(model: Str, region: Str, made: Str = "2024-06-01", version: Str = "1") -> Text {
  "model={model}&region={region}&made={made}&version={version}"
}

// The routes that customers use.
pub table Route | method: Str | path: Str {
  download      | "GET"       | "/manual"
  head          | "HEAD"      | "/manual"
  about         | "GET"       | "/manual/about"
}

pub fn ask(route: Route, query: Str, customer: TestClient = anonymous()) -> Reply {
  reply = customer.call(route.method, "{route.path}?{query}", "")
  if route is :head { expect reply.body == "" }
  reply
}

// What a customer is told: a manual's title, "no_manual", or "400" and a field. The routes have to
// agree, so the manual's contents have to be its title, as they are after `upload`.
pub fn answer_to(query: Str, routes: [Route] = [:download, :about]) -> Text {
  answers = routes.map(route => {
    reply = ask(route, query)
    is_described = route is :about and reply.status() == 200
    (reply, if is_described { reply.text_at("title") } else { reply.body })
  })

  (reply, text) = answers[0]
  expect answers.all(other => other.0.status() == reply.status() and other.1 == text)
  if reply.status() == 200 { return text }
  if reply.status() == 400 { return "400 {reply.text_at("field")}" }
  expect reply.status() == 404 and reply.text_at("error") == "no_manual"
  "no_manual"
}
