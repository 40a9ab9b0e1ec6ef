// Decides which lines go out, and what holds up the others.
import json { Json }
import sql { Row }
import ./record { Course, Degree, Hold, Record }

pub type Document = transcript | degree_verification
pub Document is Json
pub Document is Row

pub type When = now | after_grades(OfTerm) | after_degree(OfDegree)
pub data OfTerm { term_id: Int }
pub data OfDegree { degree_id: Int }
pub When is Json { tag = :member("when") }

// One document for one recipient.
pub data Line { id: Int, recipient_id: Int, document: Document, send: When }

pub type Obstacle =
  | hold(Hold)
  | missing_grade(Course)
  | no_courses
  | not_awarded(Degree)
  | mailing(OfEnvelope)

pub data OfEnvelope { envelope_number: Int }
pub Obstacle is Json { tag = :member("type") }

spec fn lacks_final_grade(course: Course) -> Bool {
  course.grade is none or course.grade == :incomplete
}

// The rule, for claims. `obstacles` is the code that has to agree with it.
pub spec fn is_ready(student: Record, send: When) -> Bool {
  student.holds.is_empty() and match send {
    :now => true
    :after_grades(term) => (any course in student.courses { course.term_id == term.term_id })
      and every course in student.courses {
        if course.term_id == term.term_id { not lacks_final_grade(course) }
      }
    :after_degree(wanted) => any degree in student.degrees {
      degree.id == wanted.degree_id and degree.awarded_on is not none
    }
  }
}

// Returns everything that keeps a line waiting.
pub fn obstacles(student: Record, send: When) -> List<Obstacle> {
  claim result.is_empty() == is_ready(student, send)

  // Only a line that has been released waits for the mail room.
  claim every obstacle in result { obstacle is not :mailing(_) }

  // A department is named for exactly the grades that the line still needs from it.
  claim every course: Course {
    result.has(:missing_grade(course))
      == (send is :after_grades(term)
        and course.term_id == term.term_id
        and student.courses.has(course)
        and lacks_final_grade(course))
  }

  claim result.has(:no_courses)
    == (send is :after_grades(term)
      and every course in student.courses { course.term_id != term.term_id })

  // Every hold is named, and so is the line's own degree until it's awarded, but no other.
  claim every hold: Hold { result.has(:hold(hold)) == student.holds.has(hold) }
  claim every degree: Degree {
    if result.has(:not_awarded(degree)) {
      send is :after_degree(wanted)
        and degree.id == wanted.degree_id
        and student.degrees.has(degree)
        and degree.awarded_on is none
    }
  }

  claim if send is :after_degree(wanted) {
    (any obstacle in result { obstacle is :not_awarded(_) }) == every degree in student.degrees {
      if degree.id == wanted.degree_id { degree.awarded_on is none }
    }
  }

  holds = student.holds.map(hold => Obstacle.hold(hold))
  holds + match send {
    :now => []
    :after_grades(term) => missing_grades(student.courses, term.term_id)
    :after_degree(wanted) => missing_award(student.degrees, wanted.degree_id)
  }
}

fn missing_grades(courses: [Course], term_id: Int) -> List<Obstacle> {
  if not courses.any(course => course.term_id == term_id) { return [:no_courses] }
  courses
    .filter(course => course.term_id == term_id and course.grade is none | some(:incomplete))
    .map(course => Obstacle.missing_grade(course))
}

fn missing_award(degrees: [Degree], id: Int) -> List<Obstacle> {
  if degrees.any(degree => degree.id == id and degree.awarded_on is not none) { return [] }
  [
    :not_awarded(
      degrees.first_where(degree => degree.id == id)
        else panic("a foreign key ties a line to its student's degree")
    ),
  ]
}

// Returns the lines that go out now, as one envelope for each recipient's id.
pub fn envelopes(student: Record, waiting: [Line]) -> Map<Int, List<Line>> {
  // Every line that's ready goes out, to its own recipient.
  claim every line in waiting {
    if is_ready(student, line.send) {
      result.get(line.recipient_id) is some(lines) and lines.has(line)
    }
  }

  // Nothing else does, and no envelope is empty.
  claim every recipient_id, lines in result {
    not lines.is_empty() and every line in lines {
      waiting.has(line) and line.recipient_id == recipient_id and is_ready(student, line.send)
    }
  }

  // No line is put in twice.
  claim every _, lines in result {
    every line in lines {
      lines.count(other => other == line) <= waiting.count(other => other == line)
    }
  }

  // What would hurt: anything leaving under a hold, or a "final" transcript with a gap in it.
  claim if not student.holds.is_empty() { result.is_empty() }
  claim every _, lines in result {
    every line in lines {
      every course in student.courses {
        if line.send is :after_grades(term) and course.term_id == term.term_id {
          course.grade is some(grade) and grade != :incomplete
        }
      }
    }
  }

  waiting
    .filter(line => obstacles(student, line.send).is_empty())
    .group_by(line => line.recipient_id)
}

// A line whose envelope hasn't been mailed.
pub data Unmailed { envelope_number: Int, send: When }

// Returns the numbers of the envelopes to void because one of their lines would now have to wait.
pub fn no_longer_ready(student: Record, unmailed: [Unmailed]) -> List<Int> {
  claim every number: Int {
    result.has(number) == any line in unmailed {
      line.envelope_number == number and not is_ready(student, line.send)
    }
  }

  // What would hurt: leaving anything to be mailed under a hold, or ahead of one of its grades.
  claim every line in unmailed {
    result.has(line.envelope_number)
      or (student.holds.is_empty() and every course in student.courses {
        if line.send is :after_grades(term) and course.term_id == term.term_id {
          course.grade is some(grade) and grade != :incomplete
        }
      })
  }

  unmailed
    .filter(line => not obstacles(student, line.send).is_empty())
    .map(line => line.envelope_number)
}
