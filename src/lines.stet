// The lines of orders, as they're stored and shown.
import json { Json }
import sql { Row }
import time { Date }
import server/db { Tx }
import server/http
import ./access { Envelopes, Lock, Reader }
import ./envelopes
import ./recipients { Recipient }
import ./record { Record }
import ./release { Document, Line, Obstacle, OfDegree, OfEnvelope, OfTerm, Unmailed, When }

pub type Status = waiting | released | canceled
pub Status is Json
pub Status is Row

pub data Stored is Row {
  id: Int,
  student_id: Int,
  order_id: Int,
  recipient_id: Int,
  recipient_name: Text,
  recipient_address: Text,
  document: Document,
  term_id: Int?,
  degree_id: Int?,
  deadline: Date?,
  status: Status,
  copy_number: Int?,
  envelope_number: Int?,
  envelope_status: envelopes.Status?,
}

// Returns every line, along with its copy if that's in one of the `live` envelopes. A line has at
// most one copy that isn't void.
fn with_copies(reader: Reader, live: sql.Rows<Envelopes>) -> sql.Rows<Stored> {
  """
    select line.*, recipient.name as recipient_name, recipient.address as recipient_address,
      issued_copy.number as copy_number, issued_copy.envelope_number,
      envelope.status as envelope_status
    from {reader.lines()}
    join {reader.recipients()} on recipient.id = line.recipient_id
    left join ({reader.copies()} join {live} on envelope.number = issued_copy.envelope_number)
      on issued_copy.line_id = line.id
    """
}

pub fn rows(reader: Reader) -> sql.Rows<Stored> {
  with_copies(reader, reader.envelopes().where("status <> 'void'"))
}

// Returns the lines in these envelopes, none of which may be void.
pub fn enclosed_in(reader: Reader, live: sql.Rows<Envelopes>) -> sql.Rows<Stored> {
  with_copies(reader, live).where("envelope_number is not null")
}

// A constraint keeps a line from having both a term and a degree.
pub fn Stored.send(self) -> When {
  if @term_id is some(term_id) { return :after_grades(OfTerm { term_id }) }
  if @degree_id is some(degree_id) { return :after_degree(OfDegree { degree_id }) }
  :now
}

pub fn waiting(edit tx: Tx, lock: Lock) -> List<Line> {
  tx.all<Stored>("select * from {rows(lock.reader())} line where status = 'waiting' order by id")
    .map(line => Line {
      id: line.id,
      recipient_id: line.recipient_id,
      document: line.document,
      send: line.send(),
    })
}

pub fn unmailed(edit tx: Tx, lock: Lock) -> List<Unmailed> {
  enclosed = enclosed_in(lock.reader(), envelopes.unmailed(lock.reader()))
  tx.all<Stored>("select * from {enclosed} line").map(line => Unmailed {
    envelope_number: line.envelope_number else panic("each of these lines has an envelope"),
    send: line.send(),
  })
}

pub data Wanted {
  recipient_id: Int,
  document: Document,
  send: When,
  deadline: Date? = none,
  is_replacement: Bool = false,
}

pub fn add(edit tx: Tx, lock: Lock, order_id: Int, wanted: Wanted) {
  (term_id, degree_id): (Int?, Int?) = match wanted.send {
    :now => (none, none)
    :after_grades(term) => (term.term_id, none)
    :after_degree(degree) => (none, degree.degree_id)
  }

  tx.execute("""
    insert into {lock.lines()}
      (student_id, order_id, recipient_id, document, term_id, degree_id, deadline, is_replacement)
    values ({lock.student_id}, {order_id}, {wanted.recipient_id}, {wanted.document},
      {term_id}, {degree_id}, {wanted.deadline}, {wanted.is_replacement})
    """)
}

// Each line's view may list all of a student's courses, so a long list of them is slow to write.
pub const showing_many = http.Options { cpu: 2s }

// An order that resends an envelope can have a whole year's lines, which take up to 180 MB to show.
pub const showing_a_year = http.Options { cpu: 5s, memory: 1 << 30 }

pub data LineView {
  id: Int,
  recipient: Recipient,
  document: Document,
  send: When,
  deadline: Date?,
  status: Status,
  waiting_for: List<Obstacle>,
  copy_number: Int?,
}

pub LineView is Json { writes_null = true }

fn Stored.waiting_for(self, student: Record) -> List<Obstacle> {
  if @status is :waiting { return release.obstacles(student, @send()) }
  envelope_number = @envelope_number else return []
  if @envelope_status == :to_mail { [:mailing(OfEnvelope { envelope_number })] } else { [] }
}

pub fn Stored.view(self, student: Record) -> LineView {
  LineView {
    id: @id,
    recipient: Recipient { id: @recipient_id, name: @recipient_name, address: @recipient_address },
    document: @document,
    send: @send(),
    deadline: @deadline,
    status: @status,
    waiting_for: @waiting_for(student),
    copy_number: @copy_number,
  }
}
