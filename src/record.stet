// A student's record, as plain values. The rules work on these, and never on the database.
import json { Json }
import sql { Row }
import time { Date }

pub type Grade =
  | a_plus
  | a
  | a_minus
  | b_plus
  | b
  | b_minus
  | c_plus
  | c
  | c_minus
  | d_plus
  | d
  | d_minus
  | f
  | pass
  | withdrawn
  | incomplete

pub Grade is Row

pub Grade is Json {
  a_plus as "A+"
  a as "A"
  a_minus as "A-"
  b_plus as "B+"
  b as "B"
  b_minus as "B-"
  c_plus as "C+"
  c as "C"
  c_minus as "C-"
  d_plus as "D+"
  d as "D"
  d_minus as "D-"
  f as "F"
  pass as "P"
  withdrawn as "W"
  incomplete as "I"
}

// A course that the student is taking or has taken.
pub data Course {
  id: Int,
  term_id: Int,
  term: Text,
  code: Text,
  title: Text,
  department_id: Int,
  department: Text,
  grades_due_on: Date,
  grade: Grade?,
}

pub Course is Row
pub Course is Json { writes_null = true }

// A degree that the student is working toward or has been awarded.
pub data Degree { id: Int, title: Text, expected_on: Date, awarded_on: Date? }
pub Degree is Row
pub Degree is Json { writes_null = true }

// A hold that hasn't been lifted.
pub data Hold is Json, Row { id: Int, reason: Text, placed_at: Moment }

pub data Record is Json {
  student_id: Int,
  name: Text,
  courses: List<Course>,
  degrees: List<Degree>,
  holds: List<Hold>,
}
