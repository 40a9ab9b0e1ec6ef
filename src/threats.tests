import ./samples { course }

// The grade is due on 2027-05-20, and the warning is a week.
fn with_a_missing_grade(deadline: Str, today: Str) -> Threat? {
  day = Date.parse(deadline) else panic("not a date")
  expected = expected_day([:missing_grade(course(1, 1, none))], samples.some_day)
  threat(day, expected, Date.parse(today) else panic("not a date"), 7)
}

test with_a_missing_grade {
  "2027-06-01", "2027-05-20" => none
  "2027-06-01", "2027-05-21" => :running_late
  "2027-06-01", "2027-05-24" => :running_late
  "2027-06-01", "2027-05-25" => :near
  "2027-06-01", "2027-06-01" => :near
  "2027-06-01", "2027-06-02" => :overdue
  "2027-05-20", "2027-03-01" => none
  "2027-05-19", "2027-03-01" => :expected_too_late
  "2027-05-19", "2027-05-18" => :expected_too_late
  "9999-12-31", "2027-03-01" => none
  "9999-12-31", "2027-05-21" => :running_late
  "0001-01-01", "2027-03-01" => :overdue
}
