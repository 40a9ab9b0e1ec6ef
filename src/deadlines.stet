// The office's list of threatened deadlines, with what's holding up each line.
import json { Json }
import sql
import time { Date }
import server/db { Page, Tx }
import server/http
import server/verbs { Verbs }
import ./access { Office, Reader }
import ./fields { Paging }
import ./lines { LineView }
import ./record { Record }
import ./students
import ./threats { Threat, WarningDays }

pub fn add_routes(edit router: http.Router<Text>) {
  router.with(lines.showing_many, group => group.query("GET /deadlines", list_threatened))
}

data Warning is http.Query { within_days: WarningDays = 7 }

data Threatened is Json {
  threat: Threat,
  student_id: Int,
  student_name: Text,
  order_id: Int,
  line: LineView,
}

// These include every threatened line. A few aren't, such as one whose grades came in early but
// that has a hold, so a page can be short.
fn candidates(reader: Reader, today: Date, warning: WarningDays) -> sql.Rows<lines.Stored> {
  """
    select * from {lines.rows(reader)} line
    where line.status = 'waiting' and line.deadline is not null and (
      line.deadline <= {today}::date + {warning}::int
      or line.deadline <
        (select term.grades_due_on from {access.terms()} where term.id = line.term_id)
      or line.deadline <
        (select degree.expected_on from {reader.degrees()} where degree.id = line.degree_id))
    """
}

fn list_threatened(
  office: Office,
  edit tx: Tx,
  warning: Warning,
  paging: Paging,
) -> Page<Threatened> {
  (reader, today) = (office.reader(), time.date(Clock.now()))
  page = tx.page<lines.Stored>(
    candidates(reader, today, warning.within_days),
    "deadline, id",
    paging.page(),
  )

  var items = List<Threatened>(), records = Map<Int, Record>()
  for stored in page.items {
    student = records.get_or_insert_by(
      stored.student_id,
      () => students.load(reader, edit tx, stored.student_id),
    )
    line = stored.view(student)
    deadline = line.deadline else panic("every candidate has a deadline")
    threat = threats.threat(deadline, line.waiting_for, today, warning.within_days) else continue
    items.push(Threatened {
      threat,
      student_id: student.student_id,
      student_name: student.name,
      order_id: stored.order_id,
      line,
    })
  }

  Page { items, next: page.next }
}
