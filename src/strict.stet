// The server library skips what a handler doesn't ask for, and reads a bare + as a space. A slip in
// a request would then change which manual customers get, without a word, so routes refuse such
// requests with these.
import error
import unicode
import url
import server/http

// The value of a parameter that's either `true` or left out.
pub data Yes {}

pub Yes is Shown {
  fn text(self) -> Text { "true" }
}

pub Yes is FromText {
  misfit = "must be true, or be left out"

  fn read(text: Str) -> Yes? {
    if text == "true" { Yes {} } else { none }
  }
}

// Fails if the query has a parameter that isn't one of `known`.
pub fn refuse_unknown(request: http.Request, known: [Text]) {
  query = request.target().cut('?').1 else return
  for param in url.parse_query(query) {
    if not known.has(param.name) {
      fail error.with_field(error.bad_request("isn't a parameter of this route"), param.name)
    }
  }
}

// Fails if a name in one of `params` has a bare + among the spaces at its end. That may have been
// meant as a plus, but would be trimmed off, turning the S21+ into the S21.
pub fn refuse_trailing_plus(request: http.Request, params: [Text]) {
  query = request.target().cut('?').1 else return
  with_pluses_kept = query.replace("+", "%2B")
  for param in params {
    value = url.find_param(query, param) else continue
    typed = url.find_param(with_pluses_kept, param) else panic("both have the same parameters")

    // A space and a plus are the same size, so these differ only where a bare + is trimmed off.
    if trimmed_sizes(value) != trimmed_sizes(typed) {
      refusal = error.bad_request(
        "has a name that ends in a bare +, so write a plus as %2B, or else leave the space out"
      )
      fail error.with_field(refusal, param)
    }
  }
}

// The size of each name in a list, without the spaces at its end.
fn trimmed_sizes(list: Str) -> List<Int> {
  list.split(',').map(name => unicode.split_suffix_where(name, char => char.is_space()).0.size)
}

pub fn refuse_body(body: http.Body) {
  if not body.bytes.is_empty() {
    fail error.bad_request("this route takes no body, so put any parameters in the query")
  }
}
