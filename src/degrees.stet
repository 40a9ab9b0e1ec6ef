// The registrar records the degrees that students are working toward, and awards and corrects them.
import error
import json { Json }
import time { Date }
import server/db { Tx }
import server/http { Created }
import server/row
import server/verbs { Verbs }
import ./access { Registrar }
import ./contents
import ./corrections { NewCorrection }
import ./desk
import ./fields { LongText, Name, RowId }
import ./offers
import ./record { Degree }

pub fn add_routes(edit router: http.Router<Text>) {
  router.change("POST /students/:student_id/degrees", add_degree)
  router.change("PUT /students/:student_id/degrees/:id", amend)
  router.change("PUT /students/:student_id/degrees/:id/award", award)
  router.change("POST /students/:student_id/degrees/:id/corrections", correct_degree)
}

data NewDegree is Json { title: Name, expected_on: Date }

fn add_degree(_: Registrar, edit tx: Tx, student_id: Int, new: NewDegree) -> Created<RowId> {
  desk.change(edit tx, student_id, (same, lock) => {
    Created(row.required(same.execute_one<RowId>("""
      insert into {lock.degrees()} (student_id, title, expected_on)
      values ({student_id}, {new.title}, {new.expected_on}) returning id
      """)))
  })
}

// No copy shows a degree before it's awarded, so until then it changes without a correction.
fn amend(_: Registrar, edit tx: Tx, student_id: Int, id: Int, new: NewDegree) {
  desk.change(edit tx, student_id, (same, lock) => {
    degree = error.found(same.find<Degree>(lock.degrees(), id))
    if degree.awarded_on is not none { fail already_awarded() }

    same.save(lock.degrees(), degree, Degree {
      ..copy degree,
      title: new.title,
      expected_on: new.expected_on,
    })
  })
}

fn already_awarded() -> error.Error {
  error.conflict("An awarded degree only changes by a correction.", code: "already_awarded")
}

data Award is Json { awarded_on: Date }

// An award releases lines at once, so it can't be entered ahead of its day.
fn check_not_ahead(awarded_on: Date) {
  if awarded_on > time.date(Clock.now()) {
    fail error.bad_request("A degree can't be awarded on a future day.", code: "future_award")
  }
}

fn award(_: Registrar, edit tx: Tx, student_id: Int, id: Int, new: Award) {
  check_not_ahead(new.awarded_on)
  desk.change(edit tx, student_id, (same, lock) => {
    degree = error.found(same.find<Degree>(lock.degrees(), id))
    if degree.awarded_on == new.awarded_on { return }
    if degree.awarded_on is not none { fail already_awarded() }

    same.must_change("update {lock.degrees()} set awarded_on = {new.awarded_on} where id = {id}")
    offers.follow_up_or_void(edit same, lock, :degree(id))
  })
}

// A null `awarded_on` takes the award back. It can't be left out.
data DegreeCorrection is Json { title: Name, awarded_on: Date??, reason: LongText }

fn correct_degree(
  registrar: Registrar,
  edit tx: Tx,
  student_id: Int,
  id: Int,
  new: DegreeCorrection,
) -> Created<RowId> {
  awarded_on = error.check_field("awarded_on", new.awarded_on, "is needed")
  if awarded_on is some(day) { check_not_ahead(day) }
  desk.change(edit tx, student_id, (same, lock) => {
    degree = error.found(same.find<Degree>(lock.degrees(), id))
    old_entry = contents.degree_entry(degree)
      else fail error.conflict("That degree hasn't been awarded.", code: "not_awarded")
    corrected = Degree { ..copy degree, title: new.title, awarded_on }
    same.save(lock.degrees(), degree, corrected)
    Created(corrections.add(edit same, lock, NewCorrection {
      old_entry,
      new_entry: contents.degree_entry(corrected),
      reason: new.reason,
      made_by: registrar.id,
    }))
  })
}
