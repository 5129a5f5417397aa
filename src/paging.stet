// Sending a table's rows in pages.
import codec
import error
import server/http
import server/store

pub type PageSize = Int where 1 <= it <= 200
pub data Paging is http.Query { from: Text = "", limit: PageSize = 50 }

// Returns the page that was asked for, without the rows for which `to_item` returns none.
pub fn Paging.page_of<Row: Copy + Owned, Item: Owned>(
  self,
  rows: store.Table<Text, Row>,
  to_item: fn(Text, Row) -> Item?,
) -> store.Page<Item> {
  if @from != "" and not is_cursor_for(rows, @from) {
    fail error.with_field(error.bad_request("must be a `next` from this list, or be empty"), "from")
  }

  rows.all().page(@from, @limit, to_item)
}

// A cursor is a checksum of 4 bytes and an id of 32, in base64.
const cursor_bytes = 36

// The store doesn't say when it can't read a cursor, and just starts from the top. A real cursor
// can't leave every row both after it and before it, so that shows if it's tried in both
// directions.
fn is_cursor_for<Row: Copy + Owned>(rows: store.Table<Text, Row>, cursor: Str) -> Bool {
  decoded = codec.from_base64_exact(cursor, codec.base64_url_safe) else return false
  if rows.size() == 0 { return decoded.size == cursor_bytes }  // There's only its form to go by.

  first_id(rows.all(), cursor) != first_id(rows.all(), "")
    or first_id(rows.all().reversed(), cursor) != first_id(rows.all().reversed(), "")
}

fn first_id<Row: Copy + Owned>(take walk: store.Iter<Text, Row>, cursor: Str) -> Text? {
  require not walk.has_started

  walk.page(cursor, 1, (id, _) => id).items.first()
}
