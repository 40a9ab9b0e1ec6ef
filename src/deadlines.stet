// The office's list of threatened deadlines, with what's holding up each line.
import json { Json }
import sql
import time { Date }
import server/db { Page, Tx }
import server/http
import server/verbs { Verbs }
import ./access { Office, Reader }
import ./envelopes
import ./fields { Paging }
import ./lines { LineView }
import ./record { Record }
import ./students
import ./threats { Threat, WarningDays }

pub fn add_routes(edit router: http.Router<Text>) {
  router.with(lines.showing_many, group => group.query("GET /deadlines", list_threatened))
}

data Warning is http.Query { within_days: WarningDays = 7 }

data Threatened is Json {
  threat: Threat,
  student_id: Int,
  student_name: Text,
  order_id: Int,
  line: LineView,
}

data Candidate is sql.Row { line: lines.Stored, line_id: Int, due_on: Date?, grades_due_on: Date? }

// These include every threatened line. A few aren't, such as one whose grades are in but that has a
// hold, so a page can be short. They're found first, so that only a page of them is joined to its
// recipients and copies.
fn candidates(reader: Reader, today: Date, warning: WarningDays) -> sql.Rows<Candidate> {
  in_mail_room = lines.enclosed_in(reader, envelopes.whole_mail_room(reader))
  """
    select * from (
      select line.id as line_id, line.deadline as due_on, term.grades_due_on from {reader.lines()}
      left join {access.terms()} on term.id = line.term_id
      left join {reader.degrees()} on degree.id = line.degree_id
      where line.status = 'waiting' and line.deadline is not null and (
        line.deadline <= {today}::date + {warning}::int
        or coalesce(term.grades_due_on, degree.expected_on) not between {today} and line.deadline)
      union all
      select id, deadline, null from {in_mail_room} line
      where deadline <= {today}::date + {warning}::int
    ) due join {lines.rows(reader)} line on line.id = due.line_id
    """
}

fn list_threatened(
  office: Office,
  edit tx: Tx,
  warning: Warning,
  paging: Paging,
) -> Page<Threatened> {
  (reader, today) = (office.reader(), time.date(Clock.now()))
  page = tx.page<Candidate>(
    candidates(reader, today, warning.within_days),
    "due_on, line_id",
    paging.page(),
  )

  var items = List<Threatened>(), records = Map<Int, Record>()
  for candidate in page.items {
    stored = candidate.line
    student = records.get_or_insert_by(
      stored.student_id,
      () => students.load(reader, edit tx, stored.student_id),
    )
    line = stored.view(student)
    deadline = line.deadline else panic("every candidate has a deadline")
    expected = threats.expected_day(line.waiting_for, candidate.grades_due_on)
    threat = threats.threat(deadline, expected, today, warning.within_days) else continue
    items.push(Threatened {
      threat,
      student_id: student.student_id,
      student_name: student.name,
      order_id: stored.order_id,
      line,
    })
  }

  Page { items, next: page.next }
}
