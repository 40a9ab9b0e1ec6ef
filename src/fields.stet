// What the requests and replies of several routes have in common.
import error
import json { Json }
import sql { Row }
import unicode
import server/db { Tx }
import server/http
import server/owned

fn is_visible(c: Char) -> Bool {
  not c.is_space() and unicode.category(c) is not :control | :format
}

// The control characters that are spaces are the tab and the line breaks.
fn is_allowed(c: Char) -> Bool { c.is_space() or unicode.category(c) is not :control }

// These types are for requests. Stored text is read as Text, since it may be from before a rule.
type Legible = Text
  where it.chars.any(is_visible) and it.chars.all(is_allowed),
    "must have a visible character, and no control characters but tabs and line breaks"

pub type Name = Legible where it.char_count() <= 200, "must have 1 to 200 characters"
pub type ShortName = Legible where it.char_count() <= 40, "must have 1 to 40 characters"
pub type LongText = Legible where it.char_count() <= 500, "must have 1 to 500 characters"

pub data RowId is Json, Row { id: Int }

// A list's `after` and `limit`, from the query string.
pub type Paging = owned.Wanted<100>

pub data ByStudent is http.Query { student_id: Int? = none }

// Fails with 400 unless the body's `field` names one of `rows`. A 404 would seem to be about the
// path.
pub inline fn must_exist(edit tx: Tx, field: Str, rows: any sql.Readable, id: Int) {
  _ = error.check_field(field, tx.find<RowId>(rows, id), "wasn't found")
}
