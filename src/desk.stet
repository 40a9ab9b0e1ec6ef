// The one way to change anything of a student's.
import error
import server/db { Tx }
import ./access { Lock }

// Changes to one student take turns, so what `action` reads is still true when it commits.
pub fn change<T: Owned>(
  edit tx: Tx,
  student_id: Int,
  action: fn(edit Tx, Lock) -> T fails error.Error,
) -> T {
  lock = access.lock_student(edit tx, student_id)
  action(edit tx, lock)
}
