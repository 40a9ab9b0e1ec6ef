// Reads students' records from the database.
import error
import sql { Row }
import server/db { Tx }
import server/http
import server/verbs { Verbs }
import ./access { Lock, Reader }
import ./record { Course, Degree, Hold, Record }

pub fn add_routes(edit router: http.Router<Text>) {
  router.query("GET /students/:student_id", load)
}

data Named is Row { id: Int, name: Text }

fn courses_of(reader: Reader, student_id: Int) -> sql.Rows<Course> {
  """
    select course.id, course.term_id, term.name as term, course.code, course.title,
      course.department_id, account.name as department, term.grades_due_on, enrollment.grade
    from {reader.enrollments()}
    join {access.courses()} on course.id = enrollment.course_id
    join {access.terms()} on term.id = course.term_id
    join {access.departments()} on account.id = course.department_id
    where enrollment.student_id = {student_id}
    """
}

// Fails with 404 if there's no such student, or the reader may not see them.
pub fn load(reader: Reader, edit tx: Tx, student_id: Int) -> Record {
  student = error.found(tx.find<Named>(reader.students(), student_id))
  courses = tx.all<Course>(
    "select * from {courses_of(reader, student_id)} course order by grades_due_on, term_id, code"
  )
  degrees =
    tx.all<Degree>("select * from {reader.degrees()} where student_id = {student_id} order by id")
  holds = tx.all<Hold>(
    "select * from {reader.holds()} where student_id = {student_id} and lifted_at is null order by id"
  )
  Record { student_id, name: student.name, courses, degrees, holds }
}

pub fn load_locked(edit tx: Tx, lock: Lock) -> Record {
  load(lock.reader(), edit tx, lock.student_id)
}

// Fails with 404 if the student isn't in that course.
pub fn course_of(edit tx: Tx, lock: Lock, course_id: Int) -> Course {
  error.found(tx.find<Course>(courses_of(lock.reader(), lock.student_id), course_id))
}
