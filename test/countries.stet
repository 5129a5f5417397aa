// Runs the built server with a full catalog of products that are each sold in many countries.
import random
import web
import ./harness { count_held, count_in, most_products, upload, uploads }

fn drawn_names(edit rng: random.Rng, prefix: Str, count: Int, of: Int) -> Text {
  var drawn = Set<Text>()
  while drawn.size < count { drawn.add("{prefix}{rng.below(of)}") }
  drawn.keys().join(",")
}

fn fill_catalog(api: web.Client) {
  var rng = random.new(1)
  for _ in 0..most_products {
    models = drawn_names(edit rng, "m", 10, of: 1_000)
    regions = drawn_names(edit rng, "r", 100, of: 200)
    (from, years, month) = (2005 + rng.below(20), 1 + rng.below(5), (1 + rng.below(12)).zero_pad(2))
    dates: Url = "/products?made_from={from}-{month}-01&made_before={from + years}-{month}-01"
    _ = api.post("{dates}&models={models}&regions={regions}", :empty)
  }
}

fn main() {
  api = harness.client()
  impatient = harness.client(timeout: 10s)
  server = harness.start()
  fill_catalog(api)

  for version in 0..25 {
    _ = upload(api, "{uploads}&version_from={version}&version_before={version + 1}", "early")
  }

  _ = upload(api, "{uploads}&version_from=25&except_models=m0", "late")
  gaps = impatient.get("/reports/gaps?sold=true").body
  if not (1_000 < gaps.size < 30_000) { panic("just m0 should have gaps") }

  _ = upload(api, "{uploads}&version_from=25&models=m0", "m0")
  if count_in(impatient, "/reports/gaps?sold=true", "gaps") != 0 { panic("there's no gap") }

  _ = upload(api, "{uploads}&version_from=25&except_models=m0", "again")
  _ = upload(api, "{uploads}&version_from=25&models=m0", "m0 again")
  if count_held(impatient, "/reports/conflicts?sold=true&limit=1") != 2 {
    panic("two uploads should be held")
  }

  // This has 25 rivals that each span the catalog.
  _ = upload(api, "{uploads}&version_before=25&except_models=m1", "many rivals")
  second = api.get("/reports/conflicts?limit=2").json().at("next").text()
  last_page: Url = "/reports/conflicts?sold=true&from={second}"
  if api.request(last_page, web.Request { max_body: 64 << 20 }).body.size < 32 << 20 {
    panic("each rival should have its share of every product")
  }

  harness.stop(server)
}
