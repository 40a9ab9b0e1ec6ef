// What becomes of an envelope once it's made.
import json { Json }
import sql { Row }
import server/db { Tx }
import ./access { Lock }

pub type Status = to_mail | mailed | void
pub Status is Json
pub Status is Row

pub fn mark_mailed(edit tx: Tx, lock: Lock, number: Int) {
  tx.must_change(
    "update {lock.envelopes()} set status = 'mailed', mailed_at = now() where number = {number}"
  )
}
