// Offers to replace outdated copies, as they're stored. Each is a correction's, or a follow-up.
// An outdated copy that hasn't been mailed is voided instead.
import json { AsText, Json }
import sql { Row }
import server/db { Tx }
import ./access { Lock, Offers, Reader }
import ./contents { Entry }
import ./envelopes
import ./outdated { IssuedCopy, Subject }
import ./release { Document }
import ./students

pub type Status = open | replaced | withdrawn | declined
pub Status is Json
pub Status is Row

// The part of a copy's contents that the rules look at.
data Printed is Json { entries: List<Entry> }

data StoredCopy is Row {
  number: Int,
  envelope_number: Int,
  status: envelopes.Status,
  recipient_id: Int,
  document: Document,
  contents: AsText<Printed>,
}

fn StoredCopy.issued(self) -> IssuedCopy {
  IssuedCopy {
    number: @number,
    envelope_number: @envelope_number,
    status: @status,
    recipient_id: @recipient_id,
    document: @document,
    entries: @contents.value.entries,
  }
}

// `contents` is selected whole. Asked for a part of it, Postgres would unpack every copy's before
// it applied a limit.
fn live_copies(lock: Lock) -> sql.Rows<StoredCopy> {
  """
    select issued_copy.*, envelope.status
    from {lock.reader().copies()}
    join {lock.reader().envelopes()} on envelope.number = issued_copy.envelope_number
    where envelope.status <> 'void'
    """
}

// A student's copies are read a few at a time, since nothing limits how many there are.
const copies_at_once = 10

pub fn make_or_void(edit tx: Tx, lock: Lock, correction_id: Int, old_entry: Entry) {
  var last_number = 0
  loop {
    issued = tx.all<StoredCopy>("""
      select * from {live_copies(lock)} live where number > {last_number}
      order by number limit {copies_at_once}
      """)
      .map(stored => stored.issued())

    last_number = issued.last()?.number else return

    envelopes.void(edit tx, lock, outdated.voided_by_correction(old_entry, issued))
    for offer in outdated.offers(old_entry, issued) {
      tx.execute("""
        insert into {lock.offers()} (student_id, correction_id, copy_number, recipient_id, document)
        values ({lock.student_id}, {correction_id},
          {offer.copy_number}, {offer.recipient_id}, {offer.document})
        """)
    }
  }
}

// Returns the `course_id` and the `degree_id` of a follow-up.
fn columns_of(subject: Subject) -> (Int?, Int?) {
  match subject {
    :grade(id) => (id, none)
    :degree(id) => (none, id)
  }
}

// Call this when a course with no grade gets one, or an unawarded degree is awarded.
pub fn follow_up_or_void(edit tx: Tx, lock: Lock, subject: Subject) {
  make_again_or_withdraw(edit tx, lock, subject)

  // The rules need all the copies at once, so each is read with only its entry about the subject.
  // No copy can have shown that unless a correction took it back, so most postings read none.
  issued = tx.all<StoredCopy>("""
    select number, envelope_number, status, recipient_id, document, jsonb_build_object('entries', array(
      select entry from jsonb_array_elements(live.contents -> 'entries') entry
      where entry @> {AsText(subject)})) as contents
    from {live_copies(lock)} live
    where exists (select 1 from {lock.corrections()} where correction.old_entry @> {AsText(subject)})
    """)
    .map(stored => stored.issued())

  envelopes.void(edit tx, lock, outdated.voided_by_posting(subject, issued))

  (course_id, degree_id) = columns_of(subject)
  for offer in outdated.follow_ups(subject, issued) {
    tx.execute("""
      insert into {lock.offers()}
        (student_id, course_id, degree_id, copy_number, recipient_id, document)
      values ({lock.student_id}, {course_id}, {degree_id},
        {offer.copy_number}, {offer.recipient_id}, {offer.document})
      """)
  }
}

// Returns the numbers of the copies that a fresh one of `document` replaces, whether or not it was
// ordered as a replacement.
pub fn outdated_copies(
  edit tx: Tx,
  lock: Lock,
  recipient_id: Int,
  document: Document,
) -> List<Int> {
  tx.all<Int>("""
    select distinct copy_number from {lock.reader().offers()}
    where status = 'open' and recipient_id = {recipient_id} and document = {document}
    order by copy_number
    """)
}

// Some of a student's offers.
type Chosen = sql.Writable<Offers, sql.Everyone>

// Returns the offers of the copies that an envelope's copies replace.
fn covered_by(lock: Lock, envelope_number: Int) -> Chosen {
  lock.offers().where("""
    copy_number in (
      select unnest(issued_copy.replaces) from {lock.reader().copies()}
      where issued_copy.envelope_number = {envelope_number})
    """)
}

// Call this when an envelope is mailed.
pub fn replace(edit tx: Tx, lock: Lock, envelope_number: Int) {
  tx.execute(
    "update {covered_by(lock, envelope_number)} set status = 'replaced' where status = 'open'"
  )
}

data Corrected is Row { id: Int, old_entry: AsText<Entry> }

// Returns the ids of those offers' corrections whose old entry is on the record again.
fn undone_corrections(edit tx: Tx, lock: Lock, chosen: Chosen) -> List<Int> {
  corrections = tx.all<Corrected>("""
    select id, old_entry from {lock.corrections()}
    where id in (select offer.correction_id from {chosen})
    """)
  if corrections.is_empty() { return [] }

  // A transcript has every entry.
  current = contents.of(students.load_locked(edit tx, lock), :transcript).entries
  corrections
    .filter(correction => outdated.has_entry(current, correction.old_entry.value))
    .map(correction => correction.id)
}

// Returns a condition that's true of those of the chosen offers that are needed. A correction's is
// needed unless its old entry is on the record again, and a follow-up while its grade or degree is
// posted.
fn is_needed(edit tx: Tx, lock: Lock, chosen: Chosen) -> sql.Where<Offers> {
  undone = undone_corrections(edit tx, lock, chosen)
  """
    (correction_id is not null and correction_id <> all({undone}))
      or course_id in (select enrollment.course_id from {lock.reader().enrollments()} where enrollment.grade is not null)
      or degree_id in (select degree.id from {lock.reader().degrees()} where degree.awarded_on is not null)
    """
}

// Opens each offer and counts it once more, so that a list that was read earlier can't decline it.
fn make_again(edit tx: Tx, needed: Chosen) {
  tx.execute("update {needed} set status = 'open', times_made = times_made + 1")
}

// Call this after each change to a grade or a degree, before making that change's own offers. A
// decline only covered it as it then stood, and nothing else changes whether an offer is needed.
pub fn make_again_or_withdraw(edit tx: Tx, lock: Lock, subject: Subject) {
  (course_id, degree_id) = columns_of(subject)
  earlier = lock.offers().where("""
    status in ('open', 'declined') and (course_id = {course_id} or degree_id = {degree_id}
      or correction_id in (
        select correction.id from {lock.corrections()} where correction.old_entry @> {AsText(subject)}))
    """)
  needed = is_needed(edit tx, lock, earlier)
  tx.execute(
    "update {earlier} set status = 'withdrawn' where status = 'open' and ({needed}) is not true"
  )
  make_again(edit tx, earlier.where(needed))
}

// A lost envelope replaced nothing.
pub fn make_again_replaced_by(edit tx: Tx, lock: Lock, lost_envelope: Int) {
  replaced = covered_by(lock, lost_envelope).where("status = 'replaced'")
  needed = is_needed(edit tx, lock, replaced)
  make_again(edit tx, replaced.where(needed))
}

pub data OfferView is Json, Row {
  copy_number: Int,
  recipient_id: Int,
  recipient_name: Text,
  status: Status,
}

pub fn of_correction(edit tx: Tx, reader: Reader, correction_id: Int) -> List<OfferView> {
  tx.all<OfferView>("""
    select offer.*, recipient.name as recipient_name
    from {reader.offers()} join {reader.recipients()} on recipient.id = offer.recipient_id
    where offer.correction_id = {correction_id} order by offer.copy_number
    """)
}
