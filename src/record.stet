// A student's record, as plain values. The rules work on these, and never on the database.
import json { Json }
import sql { Row }
import time { Date }

// A course that the student is taking or has taken.
pub data Course {
  id: Int,
  term_id: Int,
  term: Text,
  code: Text,
  title: Text,
  department_id: Int,
  department: Text,
  grades_due_on: Date,
}

pub Course is Row
pub Course is Json { writes_null = true }

pub data Record is Json { student_id: Int, name: Text, courses: List<Course> }
