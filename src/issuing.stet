// Turns the lines that are ready into numbered copies, in envelopes, and takes back those that
// are no longer ready.
import json
import sql { Row }
import server/db { Tx }
import server/row
import ./access { Lock }
import ./contents
import ./envelopes
import ./lines
import ./offers
import ./record { Record }
import ./release { Line }
import ./students

pub fn void_unready_envelopes(edit tx: Tx, lock: Lock) {
  unmailed = lines.unmailed(edit tx, lock)
  if unmailed.is_empty() { return }

  student = students.load_locked(edit tx, lock)
  envelopes.void(edit tx, lock, release.no_longer_ready(student, unmailed))
}

pub fn release_ready_lines(edit tx: Tx, lock: Lock) {
  // What's judged and printed is the record as it was read under the lock.
  claim before issue_copy(_, _, printed, _, _) { students.load_locked(lock: lock) returned printed }

  waiting = lines.waiting(edit tx, lock)
  if waiting.is_empty() { return }

  student = students.load_locked(edit tx, lock)
  ready = release.envelopes(student, waiting)
  if ready.is_empty() { return }

  var last = take_numbers(
    edit tx,
    lock,
    envelopes: ready.size,
    copies: ready.values().sum(sent => sent.size),
  )
  for recipient_id, enclosed in ready {
    last.envelope += 1
    tx.execute("""
      insert into {lock.envelopes()} (number, student_id, recipient_id)
      values ({last.envelope}, {lock.student_id}, {recipient_id})
      """)
    for line in enclosed {
      last.copy_number += 1
      issue_copy(edit tx, lock, student, line, last)
    }
  }
}

data Numbers is Row { envelope: Int, copy_number: Int }

// Returns the last numbers that were used before these. A sequence would leave gaps, and commit out
// of order, so that the mail room could miss an envelope. The counter's row stays locked until the
// commit, so nothing may lock a student after this.
fn take_numbers(edit tx: Tx, lock: Lock, envelopes: Int, copies: Int) -> Numbers {
  row.required(tx.execute_one<Numbers>("""
    update {lock.counter()}
    set last_envelope = last_envelope + {envelopes}, last_copy = last_copy + {copies}
    returning last_envelope - {envelopes} as envelope, last_copy - {copies} as copy_number
    """))
}

fn issue_copy(edit tx: Tx, lock: Lock, student: Record, line: Line, numbers: Numbers) {
  proved require release.is_ready(student, line.send)

  printed = json.AsText(contents.of(student, line.document))
  replaces = offers.outdated_copies(edit tx, lock, line.recipient_id, line.document)
  tx.execute("""
    insert into {lock.copies()}
      (number, envelope_number, student_id, recipient_id, line_id, document, contents, replaces)
    values ({numbers.copy_number}, {numbers.envelope}, {lock.student_id}, {line.recipient_id},
      {line.id}, {line.document}, {printed}, {replaces}::int8[])
    """)
  tx.must_change("update {lock.lines()} set status = 'released' where id = {line.id}")
}
