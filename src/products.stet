// The routes by which editors keep the catalog of the devices that were really sold.
import error
import json { Json }
import server/http { Request }
import server/verbs { Verbs }
import ./access { Editor, Writer }
import ./conditions { Conditions, CoverageView }
import ./paging { Paging }
import ./state { database, Product }
import ./strict

pub fn add_routes(edit router: http.Router<Text>) {
  router.read("GET /products", list)
  router.write("POST /products", add)
  router.write("DELETE /products/:id", remove)
}

data ProductView is Json { id: Text, coverage: CoverageView }

fn ProductView.of(id: Str, product: Product) -> ProductView {
  ProductView { id, coverage: CoverageView.of(product.coverage.value) }
}

data ProductPage is Json { products: List<ProductView>, next: Text? }

fn list(_: Writer, request: Request, paging: Paging) -> ProductPage {
  database.read(request, state => {
    page = paging.page_of(state.products, (id, product) => ProductView.of(id, product))
    ProductPage { products: page.items, next: page.next }
  })
}

fn add(editor: Editor, request: Request, given: Conditions, body: http.Body) -> http.Response {
  strict.refuse_unknown(request, conditions.param_names)
  strict.refuse_trailing_plus(request, conditions.list_params)
  strict.refuse_body(body)
  _ = error.check_field("models", given.models, "is required")
  product = Product { coverage: Frozen.of(given.coverage()) }
  database.write(request, editor, (state, tx) => {
    id = tx.new_id()
    state.add_product(id, product)
    http.json_of(201, ProductView.of(id, product))
  })
}

fn remove(editor: Editor, request: Request, id: Str, body: http.Body) -> http.Response {
  strict.refuse_unknown(request, [])
  strict.refuse_body(body)
  database.write(request, editor, (state, _) => {
    state.remove_product(id)
    http.empty(204)
  })
}
