// The office places and lifts holds. A lifted hold keeps its row, which says who did each.
import json { Json }
import server/db { Tx }
import server/http { Created }
import server/row
import server/verbs { Verbs }
import ./access { Office }
import ./desk
import ./fields { LongText, RowId }

pub fn add_routes(edit router: http.Router<Text>) {
  router.change("POST /students/:student_id/holds", place)
  router.change("DELETE /students/:student_id/holds/:id", lift)
}

data NewHold is Json { reason: LongText }

fn place(office: Office, edit tx: Tx, student_id: Int, new: NewHold) -> Created<RowId> {
  desk.change(edit tx, student_id, (same, lock) => {
    Created(row.required(same.execute_one<RowId>("""
      insert into {lock.holds()} (student_id, reason, placed_by)
      values ({student_id}, {new.reason}, {office.id}) returning id
      """)))
  })
}

fn lift(office: Office, edit tx: Tx, student_id: Int, id: Int) {
  desk.change(edit tx, student_id, (same, lock) => {
    same.must_change("""
      update {lock.holds()} set lifted_by = {office.id}, lifted_at = now()
      where id = {id} and lifted_at is null
      """)
  })
}
