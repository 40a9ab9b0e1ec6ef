// The one way to change anything of a student's.
import error
import server/db { Tx }
import ./access { Lock }
import ./issuing

// Changes to one student take turns, so what `action` reads is still true when it commits. Whatever
// it leaves ready is released in the same transaction, so no line is left waiting for nothing, and
// whatever it leaves unready is taken out of the mail room.
pub fn change<T: Owned>(
  edit tx: Tx,
  student_id: Int,
  action: fn(edit Tx, Lock) -> T fails error.Error,
) -> T {
  claim if succeeds {
    any issuing.release_ready_lines(_, held) returned _ { held.student_id == student_id }
  }

  claim if succeeds {
    any issuing.void_unready_envelopes(_, held) returned _ { held.student_id == student_id }
  }

  lock = access.lock_student(edit tx, student_id)
  outcome = action(edit tx, lock)
  issuing.void_unready_envelopes(edit tx, lock)
  issuing.release_ready_lines(edit tx, lock)
  outcome
}
