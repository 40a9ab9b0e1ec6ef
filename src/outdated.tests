import ./contents { DegreeEntry }
import ./record { Course, Grade }
import ./samples { course, some_day }

fn entry(course_id: Int, grade: Grade?) -> Entry {
  contents.course_entry(course(course_id, 1, grade))
}

fn sent_with(number: Int, take entries: List<Entry>) -> IssuedCopy {
  IssuedCopy {
    number,
    envelope_number: number,
    status: :mailed,
    recipient_id: 10 * number,
    document: :transcript,
    entries,
  }
}

test "only a copy with that grade in that course is outdated" {
  sent = [
    sent_with(1, []),
    sent_with(2, [entry(1, none)]),
    sent_with(3, [entry(1, :b), entry(2, :c)]),
    sent_with(4, [entry(2, :a), entry(1, :c)]),
  ]
  expect offers(entry(1, :c), sent)
    == [Offer { copy_number: 4, recipient_id: 40, document: :transcript }]
  expect offers(entry(1, :a), sent) == []
}

test "a grade is found under any title, and a degree only under its own" {
  fixed = contents.course_entry(Course { ..course(1, 1, :c), title: "Fixed" })
  expect has_entry([entry(1, :c)], fixed) and not has_entry([entry(1, :b), entry(2, :c)], fixed)

  awarded = DegreeEntry { degree_id: 1, title: "BA", awarded_on: some_day }
  expect has_entry([fixed, :degree(awarded)], :degree(awarded))
  expect not has_entry([:degree(awarded)], :degree(DegreeEntry { ..awarded, title: "BSc" }))
}

// Each of these is for the same recipient, and has the given grade in course 1.
fn followed_up(copies: List<(Int, Grade?)>) -> List<Int> {
  sent = copies.map(((number, grade)) => IssuedCopy {
    ..sent_with(number, [entry(1, grade), entry(2, :b)]),
    recipient_id: 1,
  })

  follow_ups(:grade(1), sent).map(offer => offer.copy_number)
}

test followed_up {
  []                              => []
  [(1, none), (2, none)]          => []
  [(1, none), (2, :a)]            => []
  [(1, :a), (2, :b)]              => []
  [(1, :incomplete), (2, none)]   => [2]
  [(1, :a), (2, none), (3, :b)]   => []
  [(3, none), (1, :a), (2, none)] => [3]
}
