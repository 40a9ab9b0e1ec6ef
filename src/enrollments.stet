// Who takes which course.
import error
import json { Json }
import sql { Row }
import server/db { Page, Tx }
import server/http
import server/row
import server/verbs { Verbs }
import ./access { Grader, Registrar }
import ./desk
import ./fields { Paging, RowId }
import ./record { Grade }
import ./students

pub fn add_routes(edit router: http.Router<Text>) {
  router.query("GET /courses/:course_id/students", list_students)
  router.change("PUT /courses/:course_id/students/:student_id", enroll)
  router.change("DELETE /courses/:course_id/students/:student_id", drop)
}

// Every copy of a transcript lists them all, so this bounds its size.
const max_courses_per_student = 300

data Enrolled is Row { student_id: Int, name: Text, grade: Grade? }
Enrolled is Json { writes_null = true }

fn list_students(grader: Grader, edit tx: Tx, course_id: Int, paging: Paging) -> Page<Enrolled> {
  _ = error.found(tx.find<RowId>(grader.courses(), course_id))
  rows: sql.Rows<Enrolled> = """
    select enrollment.student_id, account.name, enrollment.grade
    from {grader.enrollments()} join {grader.students()} on account.id = enrollment.student_id
    where enrollment.course_id = {course_id}
    """
  tx.page<Enrolled>(rows, "student_id", paging.page())
}

fn enroll(_: Registrar, edit tx: Tx, course_id: Int, student_id: Int) {
  _ = error.found(tx.find<RowId>(access.courses(), course_id))
  desk.change(edit tx, student_id, (same, lock) => {
    same.execute("""
      insert into {lock.enrollments()} (student_id, course_id) values ({student_id}, {course_id})
      on conflict (student_id, course_id) do nothing
      """)
    if row.required(same.one<Int>("select count(*) from {lock.enrollments()}"))
        > max_courses_per_student {
      fail error.conflict("That student has too many courses.", code: "too_many_courses")
    }
  })
}

fn drop(_: Registrar, edit tx: Tx, course_id: Int, student_id: Int) {
  desk.change(edit tx, student_id, (same, lock) => {
    // Copies may show that grade, and only a correction finds them.
    if students.course_of(edit same, lock, course_id).grade is not none {
      fail error.conflict("Remove the grade by a correction first.", code: "already_graded")
    }

    same.must_change("delete from {lock.enrollments()} where course_id = {course_id}")
  })
}
