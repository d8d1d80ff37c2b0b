// Lists that come in pages. The store takes a cursor that it doesn't know for the first page. So a
// client gets the store's inside one of ours, with a checksum that ties it to its list and day.
import crc
import error
import time { Date }
import server/http { Request, Response }
import server/store

pub type PageSize = Int where 1 <= it <= 200

// `cursor` is the previous page's `next`. It's private, so that a route can't use it unchecked.
pub type Paging { cursor: Text = "", limit: PageSize = 50 }
pub Paging is http.Query

// Calls `read_page` with the store's cursor and the limit. `list` has to differ for any two lists,
// and to change in a release that changes the index that the list goes by.
pub fn Paging.page<T: Owned>(
  self,
  list: Str,
  day: Date? = none,
  read_page: fn(Str, Int) -> store.Page<T>,
) -> store.Page<T> {
  place = Cursor.parse(@cursor).place
  if not @cursor.is_empty() and @cursor != Cursor { day, place }.text(list) { fail bad_cursor() }

  var page = read_page(place, @limit)
  page.next = page.next.map(next => Cursor { day, place: next }.text(list))
  page
}

// The day that the cursor says that it's from, which `page` then checks.
pub fn Paging.day(self) -> Date? { Cursor.parse(@cursor).day }

// `place` is the store's cursor. A client gets "day.checksum.place", where the day may be empty.
data Cursor { day: Date?, place: Text }

fn Cursor.text(self, list: Str) -> Text {
  date = if @day is some(known) { "{known}" } else { "" }
  checksum = crc.crc32(0, "{list} {date} {@place}")
  "{date}.{checksum.hex(8)}.{@place}"
}

// This takes any text. One that's damaged is caught when it doesn't match the cursor's own `text`.
fn Cursor.parse(text: Str) -> Cursor {
  (date, rest) = text.cut('.')
  Cursor { day: Date.parse(date), place: rest?.cut('.').1 else "" }
}

fn bad_cursor() -> error.Error {
  error.bad_request("That cursor is damaged, or isn't from this list.", code: "bad_cursor")
}

// The library refuses a cursor that it can't decode, such as "%FF", before any route sees it.
pub fn coded_errors(request: Request, failure: error.Error) -> Response {
  is_about_cursor = not request.may_write() and error.field_of(failure) == "cursor"
  http.coded_errors(request, if is_about_cursor { bad_cursor() } else { failure })
}
