// The office mails envelopes, and resends those that are lost.
import error
import json { Json }
import server/db { Tx }
import server/http { Created }
import server/row
import server/verbs { Verbs }
import ./access { Lock, Office }
import ./desk
import ./envelopes
import ./lines { Wanted }
import ./offers
import ./orders { OrderView }
import ./recipients { NewRecipient }

pub fn add_routes(edit router: http.Router<Text>) {
  router.change("POST /envelopes/:number/mail", mail)
  router.with(lines.showing_a_year, group => group.change("POST /envelopes/:number/resend", resend))
}

fn student_of(edit tx: Tx, office: Office, number: Int) -> Int {
  error.found(
    tx.one<Int>("select student_id from {office.reader().envelopes()} where number = {number}")
  )
}

// Until its student is locked, another request may mail or void it.
fn status_of(edit tx: Tx, lock: Lock, number: Int) -> envelopes.Status {
  row.required(
    tx.one<envelopes.Status>(
      "select status from {lock.reader().envelopes()} where number = {number}"
    )
  )
}

fn mail(office: Office, edit tx: Tx, number: Int) {
  student_id = student_of(edit tx, office, number)
  desk.change(edit tx, student_id, (same, lock) => {
    match status_of(edit same, lock, number) {
      :to_mail => {}
      :mailed => fail error.conflict("That envelope has been mailed.", code: "already_mailed")
      :void => fail error.conflict("That envelope is void. Don't mail it.", code: "void")
    }

    envelopes.mark_mailed(edit same, lock, number)
    offers.replace(edit same, lock, number)
  })
}

// With no `recipient`, it goes to the same one.
data Resending is Json { recipient: NewRecipient? = none }

fn resend(office: Office, edit tx: Tx, number: Int, wanted: Resending) -> Created<OrderView> {
  student_id = student_of(edit tx, office, number)
  order_id = desk.change(edit tx, student_id, (same, lock) => {
    check_can_resend(edit same, lock, number)
    enclosed = same.all<lines.Stored>(
      "select * from {lines.rows(lock.reader())} line where envelope_number = {number} order by copy_number"
    )
    own_id = enclosed.first()?.recipient_id else panic("no envelope is empty")
    recipient_id = if wanted.recipient is some(new) {
      recipients.find_or_add(edit same, lock, new)
    } else {
      own_id
    }

    if recipient_id == own_id { offers.make_again_replaced_by(edit same, lock, number) }

    again = enclosed.map(line => Wanted {
      recipient_id,
      document: line.document,
      send: line.send(),
      deadline: line.deadline,
      is_replacement: true,
    })

    orders.add(edit same, lock, again, resent_envelope: number)
  })

  Created(orders.show_order(office.reader(), edit tx, order_id))
}

fn check_can_resend(edit tx: Tx, lock: Lock, number: Int) {
  if status_of(edit tx, lock, number) is not :mailed {
    fail error.conflict("That envelope hasn't been mailed.", code: "not_mailed")
  }

  uncanceled = row.required(tx.one<Int>("""
    select count(*) from {lock.lines()} join {lock.orders()} on orders.id = line.order_id
    where orders.resent_envelope = {number} and line.status <> 'canceled'
    """))
  if uncanceled > 0 {
    fail error.conflict("That envelope has been resent.", code: "already_resent")
  }
}
