import ./samples { course, some_day, student_with }

fn graduate() -> Record {
  degrees: List<Degree> = [
    Degree { id: 1, title: "BA", expected_on: some_day, awarded_on: some_day },
    Degree { id: 2, title: "MA", expected_on: some_day, awarded_on: none },
  ]
  Record { ..student_with([course(1, 1, :a_minus), course(2, 2, none)]), degrees }
}

const awarded: Str = `{"type":"degree","degree_id":1,"title":"BA","awarded_on":"2027-05-20"}`

test "a transcript has every course, and the degrees that were awarded" {
  expect of(graduate(), :transcript).entries.map(entry => json.encode(entry)) == [
    `{"type":"course","course_id":1,"term":"Term 1","code":"C1","title":"Course 1","grade":"A-"}`,
    `{"type":"course","course_id":2,"term":"Term 2","code":"C2","title":"Course 2","grade":null}`,
    awarded,
  ]
}

test "a degree verification has only the degrees that were awarded" {
  expect of(graduate(), :degree_verification).entries.map(entry => json.encode(entry)) == [awarded]
}
