// The server library skips what a handler doesn't ask for. A slip in a request would then change
// which manual customers get, without a word, so routes refuse such requests with these.
import error
import url
import server/http

// Fails if the query has a parameter that isn't one of `known`.
pub fn refuse_unknown(request: http.Request, known: [Text]) {
  query = request.target().cut('?').1 else return
  for param in url.parse_query(query) {
    if not known.has(param.name) {
      fail error.with_field(error.bad_request("isn't a parameter of this route"), param.name)
    }
  }
}

pub fn refuse_body(body: http.Body) {
  if not body.bytes.is_empty() {
    fail error.bad_request("this route takes no body, so put any parameters in the query")
  }
}
