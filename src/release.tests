import ./record { Grade }
import ./samples { course, some_day, student_with }

const spring: When = :after_grades(OfTerm { term_id: 1 })

test "a line waits for each course in its term, and for no other" {
  (graded, open, next_term) = (course(1, 1, :f), course(2, 1, none), course(3, 2, none))
  expect obstacles(student_with([graded, open, next_term]), spring) == [:missing_grade(open)]
  expect obstacles(student_with([graded, next_term]), spring) == []
  expect obstacles(student_with([graded, open]), :now) == []
}

test "every grade but an incomplete is final" {
  grade = each(Grade.all)
  expect obstacles(student_with([course(1, 1, grade)]), spring).is_empty() == (grade != :incomplete)
}

test "a term with no courses isn't finished" {
  expect obstacles(student_with([course(3, 2, :a)]), spring) == [:no_courses]
}

test "an earlier degree doesn't release a line that waits for the next" {
  first = Degree { id: 1, title: "BA", expected_on: some_day, awarded_on: some_day }
  second = Degree { id: 2, title: "MA", expected_on: some_day, awarded_on: none }
  student = Record { ..student_with([]), degrees: [first, second] }
  expect obstacles(student, :after_degree(OfDegree { degree_id: 1 })) == []
  expect obstacles(student, :after_degree(OfDegree { degree_id: 2 })) == [:not_awarded(second)]
}

test "ready lines are grouped by recipient, unless there's a hold" {
  lines = [
    Line { id: 1, recipient_id: 7, document: :transcript, send: :now },
    Line { id: 2, recipient_id: 8, document: :transcript, send: :now },
    Line { id: 3, recipient_id: 7, document: :transcript, send: spring },
    Line { id: 4, recipient_id: 7, document: :degree_verification, send: :now },
  ]
  var student = student_with([course(1, 1, none)])
  expect envelopes(student, lines).map((to, sent) => (to, sent.map(line => line.id)))
    == [(7, [1, 4]), (8, [2])]
  student.holds.push(Hold { id: 1, reason: "Fine", placed_at: Moment.epoch() })
  expect envelopes(student, lines).is_empty()
}
