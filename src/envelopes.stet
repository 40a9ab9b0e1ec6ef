// What becomes of an envelope once it's made.
import json { Json }
import sql { Row }
import server/db { Tx }
import ./access { Envelopes, Lock, Reader }

pub type Status = to_mail | mailed | void
pub Status is Json
pub Status is Row

// These two return the same envelopes: those in the mail room. Use this one to go through the whole
// mail room, which Postgres then finds by its index of statuses.
pub fn whole_mail_room(reader: Reader) -> sql.Rows<Envelopes> {
  reader.envelopes().where("status = 'to_mail'")
}

// Use this one to look for a student's. It's worded so that Postgres can't use that index, or it
// would read the whole mail room for each student if that was empty when it last looked.
pub fn unmailed(reader: Reader) -> sql.Rows<Envelopes> {
  reader.envelopes().where("status not in ('mailed', 'void')")
}

pub fn mark_mailed(edit tx: Tx, lock: Lock, number: Int) {
  tx.must_change(
    "update {lock.envelopes()} set status = 'mailed', mailed_at = now() where number = {number}"
  )
}

// Their copies stay as they are, and their lines wait again. A number may be given more than once.
pub fn void(edit tx: Tx, lock: Lock, numbers: [Int]) {
  if numbers.is_empty() { return }

  tx.execute("update {lock.envelopes()} set status = 'void' where number = any({numbers})")
  tx.execute("""
    update {lock.lines()} set status = 'waiting'
    where id in (
      select issued_copy.line_id from {lock.reader().copies()}
      where issued_copy.envelope_number = any({numbers}))
    """)
}
