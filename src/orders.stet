// Students order documents.
import error
import json { Json }
import sql { Row }
import time { Date }
import server/db { Page, Tx }
import server/http { Created }
import server/row
import server/row_ids
import server/verbs { Verbs }
import ./access { Lock, Reader, Student }
import ./desk
import ./fields { ByStudent, Paging }
import ./lines { LineView, Wanted }
import ./recipients { NewRecipient }
import ./release { Document, When }
import ./students

pub fn add_routes(edit router: http.Router<Text>) {
  router.with(lines.showing_many, group => group.change("POST /orders", place_order))
  router.with(lines.showing_a_year, group => group.query("GET /orders/:id", show_order))
  router.query("GET /orders", list_orders)
  router.change("DELETE /orders/:order_id/lines/:id", cancel_line)
}

const max_lines_per_year = 300

data NewLine is Json {
  recipient: NewRecipient,
  document: Document,
  send: When,
  deadline: Date? = none,
}

type NewLines = List<NewLine> where 1 <= it.size <= 50
data NewOrder is Json { lines: NewLines }

data Order is Json, Row { id: Int, student_id: Int, placed_at: Moment }
pub data OrderView is Json { id: Int, student_id: Int, placed_at: Moment, lines: List<LineView> }

// No order is ever deleted, so a repeated request may always be shown its lines.
pub OrderView is row_ids.Searchable { skip lines }

fn place_order(student: Student, edit tx: Tx, new: NewOrder) -> Created<OrderView> {
  id = desk.change(edit tx, student.id, (same, lock) => {
    check_quota(edit same, lock, new.lines.size)
    var wanted = List<Wanted>()
    for line in new.lines { wanted.push(look_up(edit same, lock, line)) }
    add(edit same, lock, wanted)
  })

  Created(show_order(student.reader(), edit tx, id))
}

fn check_quota(edit tx: Tx, lock: Lock, more: Int) {
  used = row.required(tx.one<Int>("""
    select count(*) from {lock.lines()} join {lock.orders()} on orders.id = line.order_id
    where orders.placed_at > now() - interval '1 year'
    """))
  if used > max_lines_per_year - more {
    fail error.conflict("You've ordered too many documents this year.", code: "too_many_lines")
  }
}

fn look_up(edit tx: Tx, lock: Lock, line: NewLine) -> Wanted {
  match line.send {
    :now => {}
    :after_grades(term) => fields.must_exist(edit tx, "term_id", access.terms(), term.term_id)
    :after_degree(degree) =>
      fields.must_exist(edit tx, "degree_id", lock.degrees(), degree.degree_id)
  }

  recipient_id = recipients.find_or_add(edit tx, lock, line.recipient)
  Wanted { recipient_id, document: line.document, send: line.send, deadline: line.deadline }
}

// Returns the new order's id.
pub fn add(edit tx: Tx, lock: Lock, wanted: [Wanted], resent_envelope: Int? = none) -> Int {
  id = row.required(tx.execute_one<Int>("""
    insert into {lock.orders()} (student_id, resent_envelope)
    values ({lock.student_id}, {resent_envelope}) returning id
    """))
  for line in wanted { lines.add(edit tx, lock, id, line) }
  id
}

fn list_orders(reader: Reader, edit tx: Tx, filter: ByStudent, paging: Paging) -> Page<Order> {
  var rows = reader.orders()
  if filter.student_id is some(id) { rows = rows.where("student_id = {id}") }
  tx.page<Order>(rows, "id", paging.page())
}

pub fn show_order(reader: Reader, edit tx: Tx, id: Int) -> OrderView {
  order = error.found(tx.find<Order>(reader.orders(), id))
  student = students.load(reader, edit tx, order.student_id)
  stored = tx.all<lines.Stored>(
    "select * from {lines.rows(reader)} line where order_id = {id} order by id"
  )
  OrderView {
    id,
    student_id: order.student_id,
    placed_at: order.placed_at,
    lines: stored.map(line => line.view(student)),
  }
}

data LineToCancel is Row { status: lines.Status, is_replacement: Bool }

// A student cancels their own line unless accepting or resending ordered it, and the office cancels
// any. The line stays in its order.
fn cancel_line(reader: Reader, edit tx: Tx, order_id: Int, id: Int) {
  order = error.found(tx.find<Order>(reader.orders(), order_id))
  desk.change(edit tx, order.student_id, (same, lock) => {
    line = error.found(
      same.one<LineToCancel>(
        "select * from {lock.lines()} where id = {id} and order_id = {order_id}"
      )
    )
    if line.is_replacement and not reader.may_cancel_replacements() {
      fail error.forbidden("Only the office can cancel a replacement.")
    }

    match line.status {
      :waiting => same.must_change("update {lock.lines()} set status = 'canceled' where id = {id}")
      :canceled => {}
      :released => fail error.conflict("That line has been released.", code: "already_released")
    }
  })
}
