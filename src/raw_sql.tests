// Helpers for tests that write to the database themselves. Ann is account 2.
import json
import sql { Sql }
import time { Date }
import server/db
import server/test_db
import ./contents { CourseEntry, DegreeEntry, Entry }
import ./record { Grade }

// Sends statements past the server, in one transaction, as a faulty route or another program might.
// Returns why it was refused, or "" if it wasn't.
pub fn refusal_of_all(statements: [Sql]) -> Text {
  with db.Pool = db.new_pool(), db.Db = test_db.of_scene() {
    db.transaction(
      tx => for statement in statements { tx.execute(db.unchecked(statement)) }
    ) catch e {
      return if e.cause is :duplicate(name) | :constraint(name) { name } else { "{e}" }
    }
  }

  ""
}

pub fn refusal(statement: Sql) -> Text { refusal_of_all([copy statement]) }

pub const add_hold: Sql = "insert into hold (student_id, reason, placed_by) values (2, 'Fine', 1)"

// Records a correction of one of Ann's entries, and does nothing else.
pub fn correction(old_entry: Entry, new_entry: Entry?) -> Sql {
  """
    insert into correction (student_id, old_entry, new_entry, reason, made_by)
    values (2, {json.AsText(old_entry)}, {new_entry.map(entry => json.AsText(entry))}, 'Forged', 1)
    """
}

pub fn algebra(grade: Grade?, course_id: Int = 1, title: Str = "All about ALGEBRA") -> Entry {
  :course(CourseEntry { course_id, term: "Spring 2027", code: "ALGEBRA", title, grade })
}

pub fn diploma(title: Str, day: Int = 1) -> Entry {
  :degree(DegreeEntry { degree_id: 1, title, awarded_on: Date { year: 2027, month: 3, day } })
}

// Offers a copy on behalf of every stored correction.
pub fn offer(
  copy_number: Int,
  recipient_id: Int,
  document: Str = "transcript",
  status: Str = "open",
) -> Sql {
  """
    insert into offer (student_id, correction_id, copy_number, recipient_id, document, status)
    select student_id, id, {copy_number}, {recipient_id}, {document}, {status} from correction
    """
}
