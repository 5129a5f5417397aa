// Sending a table's rows in pages.
import codec
import error
import server/http
import server/store

pub type PageSize = Int where 1 <= it <= 200
pub data Paging is http.Query { from: Text = "", limit: PageSize = 50 }

// Returns the page that was asked for, without the rows for which `to_item` returns none.
pub fn Paging.page_of<Row: Copy + Owned, Item: Owned>(
  self,
  rows: store.Table<Text, Row>,
  to_item: fn(Text, Row) -> Item?,
) -> store.Page<Item> {
  if @from != "" and not is_cursor_for(rows, @from) {
    fail error.with_field(error.bad_request("must be a `next` from this list, or be empty"), "from")
  }

  rows.all().page(@from, @limit, to_item)
}

// Makes an item for each of `ids`, which are in the table's order, and stops early if the items get
// too large for a page. There's always room for the first. `page_of` looks past the end of its
// page, but this never calls `to_item` for a row that isn't listed, so it suits items that are slow
// to make.
pub fn items_that_fit<Row: Copy + Owned, Item: Owned>(
  rows: store.Table<Text, Row>,
  ids: [Text],
  to_item: fn(Text, Row) -> Item,
) -> List<Item> {
  (some(first), some(last)) = (ids.first(), ids.last()) else return []
  wanted = Set.of(ids)
  page = rows.all().from(first).through(last).page("", ids.size, (id, row) => {
    if wanted.has(id) { some(to_item(id, row)) } else { none }
  })

  page.items
}

// The `next` of a page that ends with this row, or none if it's the table's last.
pub fn cursor_after<Row: Copy + Owned>(rows: store.Table<Text, Row>, id: Text) -> Text? {
  rows.all().from(id).page("", 1, (each, _) => each).next
}

// A cursor is a checksum of 4 bytes and an id of 32, in base64.
const cursor_bytes = 36

// The store doesn't say when it can't read a cursor, and just starts from the top. A real cursor
// can't leave every row both after it and before it, so that shows if it's tried in both
// directions.
fn is_cursor_for<Row: Copy + Owned>(rows: store.Table<Text, Row>, cursor: Str) -> Bool {
  decoded = codec.from_base64_exact(cursor, codec.base64_url_safe) else return false
  if rows.size() == 0 { return decoded.size == cursor_bytes }  // There's only its form to go by.

  first_id(rows.all(), cursor) != first_id(rows.all(), "")
    or first_id(rows.all().reversed(), cursor) != first_id(rows.all().reversed(), "")
}

fn first_id<Row: Copy + Owned>(take walk: store.Iter<Text, Row>, cursor: Str) -> Text? {
  require not walk.has_started

  walk.page(cursor, 1, (id, _) => id).items.first()
}
