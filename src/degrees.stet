// The registrar records the degrees that students are working toward, and awards them.
import error
import json { Json }
import time { Date }
import server/db { Tx }
import server/http { Created }
import server/row
import server/verbs { Verbs }
import ./access { Registrar }
import ./desk
import ./fields { Name, RowId }
import ./record { Degree }

pub fn add_routes(edit router: http.Router<Text>) {
  router.change("POST /students/:student_id/degrees", add_degree)
  router.change("PUT /students/:student_id/degrees/:id/award", award)
}

data NewDegree is Json { title: Name, expected_on: Date }

fn add_degree(_: Registrar, edit tx: Tx, student_id: Int, new: NewDegree) -> Created<RowId> {
  desk.change(edit tx, student_id, (same, lock) => {
    Created(row.required(same.execute_one<RowId>("""
      insert into {lock.degrees()} (student_id, title, expected_on)
      values ({student_id}, {new.title}, {new.expected_on}) returning id
      """)))
  })
}

data Award is Json { awarded_on: Date }

// An award releases lines at once, so it can't be entered ahead of its day.
fn check_not_ahead(awarded_on: Date) {
  if awarded_on > time.date(Clock.now()) {
    fail error.bad_request("A degree can't be awarded on a future day.", code: "future_award")
  }
}

fn award(_: Registrar, edit tx: Tx, student_id: Int, id: Int, new: Award) {
  check_not_ahead(new.awarded_on)
  desk.change(edit tx, student_id, (same, lock) => {
    degree = error.found(same.find<Degree>(lock.degrees(), id))
    if degree.awarded_on is some(day) and day != new.awarded_on {
      fail error.conflict("An award only changes by a correction.", code: "already_awarded")
    }

    same.must_change("update {lock.degrees()} set awarded_on = {new.awarded_on} where id = {id}")
  })
}
