// Checks the built server's reports, changes and lookups in a large library with a full catalog.
// large_library.stet and slow/full.stet each run this, with a library of their own size.
import web
import ./harness { count_held, count_in, download, most_manuals, most_products, upload, uploads }

// Two manuals are for models that are never sold, and three are for all models. Each of the rest is
// for a model of its own: m0, m1 and so on.
pub fn run(manual_count: Int) {
  model_count = manual_count - 5
  api = harness.client()
  var server = harness.start()

  add_manuals_for_unsold_models(api)
  add_a_manual_for_each_model(api, model_count)
  fill_catalog(api)
  check_gaps(api, model_count)
  check_unsold_manuals(api, model_count)

  // Each of these has to be compared with the whole library. The last two are held.
  general = upload(api, uploads, "general")
  revised = upload(api, uploads, "revised")
  _ = upload(api, "{uploads}&regions=eu", "regional")
  check_lists(api)
  if manual_count == most_manuals { check_library_is_full(api) }

  _ = api.post("/manuals/{revised}/publish?replaces={general}", :empty)
  server = harness.restart_after_a_kill(server)
  check_lookups(api)
  check_lookups_with_fewer_details(api)
  check_removal_needs_allow_gap(api, revised)
  harness.stop(server)
}

fn add_manuals_for_unsold_models(api: web.Client) {
  _ = upload(api, "{uploads}&models=single", "single")

  // This list nearly fills the 32 KB that a request's head may take.
  family = List.filled_by(3_500, at => "f{at}").join(",")
  _ = upload(api, "{uploads}&models={family}", "family")
}

// This is the hardest kind of library to cut up evenly.
fn add_a_manual_for_each_model(api: web.Client, model_count: Int) {
  for at in 0..model_count {
    _ = upload(api, "{uploads}&models=m{at}&version_from={at % 50 + 1}", "m{at}")
  }
}

// Each product has three models of its own, and all have the same regions.
fn fill_catalog(api: web.Client) {
  for at in 0..most_products {
    models = "m{at * 3},m{at * 3 + 1},m{at * 3 + 2}"
    _ = api.post("/products?models={models}&regions=eu,uk,us&made_from={1000 + at}-01-01", :empty)
  }

  if api.send("/products?models=extra", web.Request { method: "POST" }).status() != 409 {
    panic("the catalog should be full")
  }
}

// How many of the models that have their own manual are in the catalog.
fn sold_count(model_count: Int) -> Int { min(model_count, most_products * 3) }

fn check_gaps(api: web.Client, model_count: Int) {
  // There's one for each first version, and one for all other models.
  if count_in(api, "/reports/gaps", "gaps") != 51 { panic("the gaps weren't merged") }

  // No two of a product's models have the same first version, so each with a manual has its own
  // gap. The rest of the product's models share one.
  with_manual = sold_count(model_count)
  if count_in(api, "/reports/gaps?sold=true", "gaps")
      != with_manual + most_products - with_manual / 3 {
    panic("the sold gaps weren't merged")
  }
}

fn check_unsold_manuals(api: web.Client, model_count: Int) {
  if count_in(api, "/reports/unreachable?sold=true", "unreachable")
      != model_count - sold_count(model_count) + 2 {
    panic("just the manuals for unsold models should be unreachable")
  }
}

fn check_lists(api: web.Client) {
  if count_held(api, "/reports/conflicts?limit=50") != 2 { panic("two uploads should be held") }
  if count_held(api, "/reports/conflicts?sold=true") != 2 { panic("both should still be listed") }
  if count_in(api, "/reports/unreachable", "unreachable") != 0 { panic("all should be reachable") }
  if count_in(api, "/manuals?limit=200", "manuals") != 200 { panic("the page should be full") }
}

fn check_library_is_full(api: web.Client) {
  extra = web.Request { method: "POST", body: :bytes("application/pdf", "extra") }
  if api.send("{uploads}&models=unknown", extra).status() != 409 {
    panic("the library should be full")
  }
}

fn check_lookups(api: web.Client) {
  for (model, contents) in [
    ("single", "single"),
    ("m77", "m77"),
    ("f3499", "family"),
    ("unknown", "revised"),
  ] {
    sent = download(api, "/manual?model={model}&region=eu&made=2024-06-01&version=100")
    if sent != contents.bytes { panic("a device got the wrong manual") }
  }
}

// No manual has a range of dates, and just the m-models' have a range of versions.
fn check_lookups_with_fewer_details(api: web.Client) {
  if download(api, "/manual?model=f3499&region=eu") != "family".bytes
      or download(api, "/manual?model=unknown&region=eu") != "revised".bytes
      or download(api, "/manual?model=m77&region=eu&version=100") != "m77".bytes {
    panic("a customer who left out a detail got the wrong manual")
  }

  if api.send("/manual?model=m77&region=eu", web.Request {}).status() != 400 {
    panic("the version should be needed")
  }
}

fn check_removal_needs_allow_gap(api: web.Client, id: Str) {
  removal = web.Request { method: "DELETE" }
  if api.send("/manuals/{id}", removal).status() != 409 { panic("sold devices need it") }
  _ = api.request("/manuals/{id}?allow_gap=true", removal)
}
