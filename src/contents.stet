// What a copy says.
import json { Json }
import time { Date }
import ./record { Course, Degree, Grade, Record }
import ./release { Document }

// A course in progress has no grade.
pub data CourseEntry { course_id: Int, term: Text, code: Text, title: Text, grade: Grade? }
pub CourseEntry is Json { writes_null = true }

pub data DegreeEntry { degree_id: Int, title: Text, awarded_on: Date }

pub type Entry = course(CourseEntry) | degree(DegreeEntry)

pub Entry is Json {
  tag = :member("type")
  is_saved = true
}

pub data Contents { student_name: Text, entries: List<Entry> }
pub Contents is Json { is_saved = true }

pub fn course_entry(course: Course) -> Entry {
  claim result is :course(entry)
    and entry.course_id == course.id
    and entry.term == course.term
    and entry.code == course.code
    and entry.title == course.title
    and entry.grade == course.grade

  :course(CourseEntry {
    course_id: course.id,
    term: course.term,
    code: course.code,
    title: course.title,
    grade: course.grade,
  })
}

// A degree isn't printed until it's awarded.
pub fn degree_entry(degree: Degree) -> Entry? {
  claim (result is none) == (degree.awarded_on is none)
  claim if result is some(printed) {
    printed is :degree(entry)
      and entry.degree_id == degree.id
      and entry.title == degree.title
      and degree.awarded_on == entry.awarded_on
  }

  :degree(DegreeEntry {
    degree_id: degree.id,
    title: degree.title,
    awarded_on: try degree.awarded_on,
  })
}

pub fn of(student: Record, document: Document) -> Contents {
  claim result.student_name == student.name

  // A transcript leaves out no course, and neither document leaves out an awarded degree.
  claim every course in student.courses {
    if document is :transcript { result.entries.has(course_entry(course)) }
  }

  claim every degree in student.degrees {
    if degree_entry(degree) is some(entry) { result.entries.has(entry) }
  }

  // Nothing is made up, and a degree verification gives away no grade.
  claim every entry in result.entries {
    (document is :transcript and any course in student.courses { entry == course_entry(course) })
      or any degree in student.degrees { degree_entry(degree) == entry }
  }

  // Nothing is printed twice: the courses come first, in the record's order, and then the degrees.
  spec courses = if document is :transcript { student.courses.size } else { 0 }
  claim result.entries.size
    == courses + student.degrees.count(degree => degree.awarded_on is not none)
  claim every at in 0..courses { result.entries[at] == course_entry(student.courses[at]) }
  claim every at in courses..result.entries.size { result.entries[at] is :degree(_) }

  degrees = student.degrees.filter_map(degree_entry)
  entries = match document {
    :transcript => student.courses.map(course_entry) + degrees
    :degree_verification => degrees
  }

  Contents { student_name: student.name, entries }
}
