// Departments post grades, one at a time.
import error
import json { Json }
import server/db { Tx }
import server/http
import server/verbs { Verbs }
import ./access { Grader, Lock }
import ./desk
import ./fields { RowId }
import ./record { Course, Grade }
import ./students

pub fn add_routes(edit router: http.Router<Text>) {
  router.change("PUT /courses/:course_id/students/:student_id/grade", post_grade)
}

data NewGrade is Json { grade: Grade }

fn post_grade(grader: Grader, edit tx: Tx, course_id: Int, student_id: Int, new: NewGrade) {
  _ = error.found(tx.find<RowId>(grader.courses(), course_id))
  desk.change(edit tx, student_id, (same, lock) => {
    if students.course_of(edit same, lock, course_id).grade is some(posted)
        and posted != new.grade {
      fail error.conflict("A posted grade only changes by a correction.", code: "already_graded")
    }

    same.must_change(
      "update {lock.enrollments()} set grade = {new.grade} where course_id = {course_id}"
    )
  })
}
