// Decides whether an unmailed line's deadline is threatened.
import json { Json }
import time { Date }
import ./record { Record }
import ./release { Obstacle, When }

pub type Threat = overdue | expected_too_late | near | running_late
pub Threat is Json

pub type WarningDays = Int where 0 <= it <= 3650

// The day by which a line's grades or degree should be in, while they aren't. `grades_due_on` is
// that of the line's term, which isn't in the student's record until they have a course there.
pub fn expected_day(obstacles: [Obstacle], grades_due_on: Date?) -> Date? {
  days = obstacles.filter_map(obstacle => match obstacle {
    :missing_grade(_) | :no_courses => grades_due_on
    :not_awarded(degree) => degree.expected_on
    :hold(_) | :mailing(_) => none
  })

  days.first()
}

pub fn threat(deadline: Date, expected: Date?, today: Date, warning: WarningDays) -> Threat? {
  spec has_passed = deadline.day_number() < today.day_number()
  spec is_too_early = expected is some(day) and day > deadline
  spec is_near = deadline.day_number() <= today.day_number() + warning
  spec is_late = expected is some(day) and day < today
  claim (result is not none) == (is_near or is_too_early or is_late)
  claim (result == :overdue) == has_passed

  // A line that can't be ready in time says so, even when its deadline is also near.
  claim (result == :expected_too_late) == (not has_passed and is_too_early)
  claim (result == :near) == (not has_passed and not is_too_early and is_near)

  // What would hurt: hearing nothing by the day itself, however short the warning, or hearing
  // nothing though no day is promised between today and the deadline.
  claim if deadline == today { result is not none }
  claim if result is none and expected is some(day) { today <= day <= deadline }

  days_left = deadline.day_number() - today.day_number()
  if days_left < 0 { return :overdue }
  if expected is some(day) and day > deadline { return :expected_too_late }
  if days_left <= warning { return :near }
  if expected is some(day) and day < today { :running_late } else { none }
}

// The student has no course in the term, or one that lacks a final grade.
spec fn awaits_grades(student: Record, term_id: Int) -> Bool {
  (every course in student.courses { course.term_id != term_id }) or any course in student.courses {
    course.term_id == term_id and (course.grade is none or course.grade == :incomplete)
  }
}

// `expected_day` only knows a line's obstacles. They hide nothing that's missing from the student's
// record, and blame nothing that the line doesn't need.
pub proof fn obstacles_give_the_expected_day(student: Record, send: When, grades_due_on: Date?) {
  // A degree's id is its table's key.
  require every one in student.degrees {
    every other in student.degrees {
      if one.id == other.id { one == other }
    }
  }

  claim if release.obstacles(student, send) returns obstacles {
    match send {
      :now => expected_day(obstacles, grades_due_on) is none
      :after_grades(term) => expected_day(obstacles, grades_due_on)
        == if awaits_grades(student, term.term_id) { grades_due_on } else { none }
      :after_degree(wanted) => every degree in student.degrees {
        if degree.id == wanted.degree_id {
          expected_day(obstacles, grades_due_on)
            == if degree.awarded_on is none { some(degree.expected_on) } else { none }
        }
      }
    }
  }
}
