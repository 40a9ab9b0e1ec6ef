// Departments post grades, one at a time, and correct them.
import error
import json { Json }
import server/db { Tx }
import server/http { Created }
import server/verbs { Verbs }
import ./access { Grader, Lock }
import ./contents
import ./corrections { NewCorrection }
import ./desk
import ./fields { LongText, RowId }
import ./offers
import ./record { Course, Grade }
import ./students

pub fn add_routes(edit router: http.Router<Text>) {
  router.change("PUT /courses/:course_id/students/:student_id/grade", post_grade)
  router.change("POST /courses/:course_id/students/:student_id/corrections", correct_grade)
}

data NewGrade is Json { grade: Grade }

fn post_grade(grader: Grader, edit tx: Tx, course_id: Int, student_id: Int, new: NewGrade) {
  _ = error.found(tx.find<RowId>(grader.courses(), course_id))
  desk.change(edit tx, student_id, (same, lock) => {
    if students.course_of(edit same, lock, course_id).grade is some(posted) {
      if posted == new.grade { return }
      fail error.conflict("A posted grade only changes by a correction.", code: "already_graded")
    }

    same.must_change(
      "update {lock.enrollments()} set grade = {new.grade} where course_id = {course_id}"
    )
    offers.follow_up_or_void(edit same, lock, :grade(course_id))
  })
}

// A null `grade` removes one that was posted by mistake. It can't be left out.
data GradeCorrection is Json { grade: Grade??, reason: LongText }

// The reply has only an id, since a department isn't told where a student has applied.
fn correct_grade(
  grader: Grader,
  edit tx: Tx,
  course_id: Int,
  student_id: Int,
  new: GradeCorrection,
) -> Created<RowId> {
  grade = error.check_field("grade", new.grade, "is needed")
  grader.pin_course(edit tx, course_id)  // The database compares the entries' title at the commit.
  desk.change(edit tx, student_id, (same, lock) => {
    course = students.course_of(edit same, lock, course_id)
    if course.grade is none {
      fail error.conflict("No grade has been posted.", code: "not_graded")
    }

    same.must_change(
      "update {lock.enrollments()} set grade = {grade} where course_id = {course_id}"
    )
    Created(corrections.add(edit same, lock, NewCorrection {
      old_entry: contents.course_entry(course),
      new_entry: contents.course_entry(Course { ..course, grade }),
      reason: new.reason,
      made_by: grader.id,
    }))
  })
}
