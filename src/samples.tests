// Records for tests of the rules.
import time { Date }
import ./record { Course, Grade, Record }

pub const some_day = Date { year: 2027, month: 5, day: 20 }

pub fn course(id: Int, term_id: Int, grade: Grade?) -> Course {
  Course {
    id,
    term_id,
    term: "Term {term_id}",
    code: "C{id}",
    title: "Course {id}",
    department_id: 9,
    department: "History",
    grades_due_on: some_day,
    grade,
  }
}

pub fn student_with(take courses: List<Course>) -> Record {
  Record { student_id: 2, name: "Ann", courses, degrees: [], holds: [] }
}
