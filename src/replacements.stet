// Which recipients need a replacement, and their answers. One answer covers all of a recipient's
// open offers, since a fresh copy has every correction in it.
import error
import json { Json }
import sql { Row }
import server/db { Page, Tx }
import server/http { Created }
import server/verbs { Verbs }
import ./access { Lock, Office, Reader }
import ./desk
import ./envelopes
import ./fields { ByStudent, Paging }
import ./lines { Wanted }
import ./orders { OrderView }
import ./release { Document }

pub fn add_routes(edit router: http.Router<Text>) {
  router.query("GET /replacements", list_needed)
  router.change("POST /replacements/:recipient_id/accept", accept)
  router.change("POST /replacements/:recipient_id/decline", decline)
}

data Needed is Json {
  recipient_id: Int,
  recipient_name: Text,
  recipient_address: Text,
  student_id: Int,
  student_name: Text,
  outdated_copies: List<Int>,
  corrections: List<Int>,
  to_order: List<Document>,
  offers_made: Int,
  resent_to: Int?,
}

Needed is Row { keyed_by = ["recipient_id"] }

data CorrectedAddress is Row { student_id: Int, recipient_id: Int, order_id: Int, resent_to: Int }

// A recipient's address stands corrected from when one of its envelopes is resent to another, until
// a later order has a line for it. A student's orders are added in turn, so their ids say which
// came later. A resend to the same recipient has such a line itself.
fn corrected_addresses(reader: Reader) -> sql.Rows<CorrectedAddress> {
  """
    select envelope.student_id, envelope.recipient_id, orders.id as order_id, line.recipient_id as resent_to
    from {reader.orders()}
    join {reader.envelopes()} on envelope.number = orders.resent_envelope
      and envelope.student_id = orders.student_id
    join {reader.lines()} on line.order_id = orders.id
    where not exists (
      select 1 from {reader.lines()} later
      where later.student_id = envelope.student_id and later.recipient_id = envelope.recipient_id
        and later.order_id >= orders.id)
    """
}

// A document of which a recipient has copies with open offers.
data OutdatedDocument is Row {
  student_id: Int,
  recipient_id: Int,
  document: Document,
  copy_numbers: List<Int>,
}

fn outdated_documents(reader: Reader) -> sql.Rows<OutdatedDocument> {
  """
    select student_id, recipient_id, document, array_agg(copy_number) as copy_numbers
    from {reader.offers()} where status = 'open' group by student_id, recipient_id, document
    """
}

// Leaves out a document that already has a line to go now, which a hold is keeping back, or a copy
// in the mail room that replaces all of the outdated ones.
fn not_yet_ordered(reader: Reader) -> sql.Rows<OutdatedDocument> {
  """
    select * from {outdated_documents(reader)} outdated
    where not exists (
      select 1 from {reader.lines()}
      where line.student_id = outdated.student_id and line.recipient_id = outdated.recipient_id
        and line.document = outdated.document and line.status = 'waiting'
        and line.term_id is null and line.degree_id is null
    ) and not exists (
      select 1 from {reader.copies()}
      join {envelopes.unmailed(reader)} on envelope.number = issued_copy.envelope_number
      where envelope.student_id = outdated.student_id and envelope.recipient_id = outdated.recipient_id
        and issued_copy.document = outdated.document and issued_copy.replaces @> outdated.copy_numbers)
    """
}

data OfferCount is Row { recipient_id: Int, offers_made: Int }

// Closed offers count too, so that the count rises whenever one is made and never falls.
fn offer_counts(reader: Reader) -> sql.Rows<OfferCount> {
  """
    select recipient_id, sum(times_made)::bigint as offers_made
    from {reader.offers()} group by recipient_id
    """
}

// Returns the recipients who have open offers. Nothing is ordered for a corrected address.
fn needed(reader: Reader) -> sql.Rows<Needed> {
  """
    select recipient.id as recipient_id, recipient.name as recipient_name,
      recipient.address as recipient_address, recipient.student_id, account.name as student_name,
      array_agg(distinct offer.copy_number) as outdated_copies,
      array_remove(array_agg(distinct offer.correction_id), null) as corrections,
      array(select wanted.document from {not_yet_ordered(reader)} wanted
        where wanted.student_id = recipient.student_id and wanted.recipient_id = recipient.id
          and corrected.resent_to is null
        order by wanted.document) as to_order,
      (select counted.offers_made from {offer_counts(reader)} counted
        where counted.recipient_id = recipient.id) as offers_made,
      corrected.resent_to
    from {reader.offers()}
    join {reader.recipients()} on recipient.id = offer.recipient_id
    join {reader.students()} on account.id = recipient.student_id
    left join lateral (
      select resend.resent_to from {corrected_addresses(reader)} resend
      where resend.student_id = recipient.student_id and resend.recipient_id = recipient.id
      order by resend.order_id desc limit 1
    ) corrected on true
    where offer.status = 'open'
    group by recipient.id, recipient.name, recipient.address, recipient.student_id, account.name,
      corrected.resent_to
    """
}

fn list_needed(reader: Reader, edit tx: Tx, filter: ByStudent, paging: Paging) -> Page<Needed> {
  var rows = needed(reader)
  if filter.student_id is some(id) { rows = rows.where("student_id = {id}") }
  tx.page<Needed>(rows, "recipient_id", paging.page())
}

fn student_of(edit tx: Tx, reader: Reader, recipient_id: Int) -> Int {
  error.found(tx.one<Int>("select student_id from {reader.recipients()} where id = {recipient_id}"))
}

fn needed_by(edit tx: Tx, lock: Lock, recipient_id: Int) -> Needed {
  tx.find<Needed>(needed(lock.reader()), recipient_id)
    else fail error.conflict("That recipient has no open offer.", code: "no_offer")
}

// Replacements are the lines of an ordinary order, so holds apply to them too.
fn accept(reader: Reader, edit tx: Tx, recipient_id: Int) -> Created<OrderView> {
  student_id = student_of(edit tx, reader, recipient_id)
  order_id = desk.change(edit tx, student_id, (same, lock) => {
    row = needed_by(edit same, lock, recipient_id)
    if row.resent_to is not none {
      fail error.conflict("That recipient's address has been corrected.", code: "address_corrected")
    }

    if row.to_order.is_empty() {
      fail error.conflict(
        "The replacements are waiting for a hold to be lifted, or to be mailed.",
        code: "already_ordered",
      )
    }

    orders.add(edit same, lock, row.to_order.map(document => Wanted {
      recipient_id,
      document,
      send: :now,
      is_replacement: true,
    }))
  })

  Created(orders.show_order(reader, edit tx, order_id))
}

// The count that the clerk read on the list.
data Seen is Json { offers_made: Int }

// A student can't decline, or they could take a lowered grade off the registrar's list.
fn decline(office: Office, edit tx: Tx, recipient_id: Int, seen: Seen) {
  student_id = student_of(edit tx, office.reader(), recipient_id)
  desk.change(edit tx, student_id, (same, lock) => {
    if needed_by(edit same, lock, recipient_id).offers_made != seen.offers_made {
      fail error.conflict(
        "That recipient's offers have changed. Read the list again.",
        code: "offers_changed",
      )
    }

    same.execute(
      "update {lock.offers()} set status = 'declined' where status = 'open' and recipient_id = {recipient_id}"
    )
  })
}
