// Decides whether a waiting line's deadline is threatened.
import json { Json }
import time { Date }
import ./record { Record }
import ./release { Obstacle, When }

pub type Threat = overdue | expected_too_late | near
pub Threat is Json

pub type WarningDays = Int where 0 <= it <= 3650

// The day by which an obstacle should be gone. Nobody has promised a day for the others.
fn expected_on(obstacle: Obstacle) -> Date? {
  match obstacle {
    :missing_grade(course) => course.grades_due_on
    :not_awarded(degree) => degree.expected_on
    :hold(_) | :no_courses => none
  }
}

spec fn outlasts(obstacle: Obstacle, deadline: Date) -> Bool {
  (obstacle is :missing_grade(course) and course.grades_due_on > deadline)
    or (obstacle is :not_awarded(degree) and degree.expected_on > deadline)
}

pub fn threat(deadline: Date, obstacles: [Obstacle], today: Date, warning: WarningDays) -> Threat? {
  claim (result == :overdue) == (deadline.day_number() < today.day_number())
  claim (result is not none)
    == (deadline.day_number() <= today.day_number() + warning
      or any obstacle in obstacles { outlasts(obstacle, deadline) })

  // A line that can't be ready in time says so, even when its deadline is also near.
  claim (result == :expected_too_late)
    == (deadline.day_number() >= today.day_number()
      and any obstacle in obstacles { outlasts(obstacle, deadline) })

  // What would hurt: hearing nothing by the day itself, however short the warning.
  claim if deadline == today { result is not none }

  days_left = deadline.day_number() - today.day_number()
  if days_left < 0 { return :overdue }
  if obstacles.any(obstacle => expected_on(obstacle) is some(day) and day > deadline) {
    return :expected_too_late
  }

  if days_left <= warning { :near } else { none }
}

// A grade that the line still needs, or its own degree, isn't expected until after the deadline.
spec fn is_promised_late(student: Record, send: When, deadline: Date) -> Bool {
  match send {
    :now => false
    :after_grades(term) => any course in student.courses {
      course.term_id == term.term_id
        and (course.grade is none or course.grade == :incomplete)
        and course.grades_due_on > deadline
    }
    :after_degree(wanted) => any degree in student.degrees {
      degree.id == wanted.degree_id and degree.awarded_on is none and degree.expected_on > deadline
    }
  }
}

// `threat` only knows a line's obstacles. They hide nothing that's late in the student's record,
// and blame nothing that the line doesn't need.
pub proof fn obstacles_show_what_is_late(student: Record, send: When, deadline: Date) {
  // A degree's id is its table's key.
  require every one in student.degrees {
    every other in student.degrees {
      if one.id == other.id { one == other }
    }
  }

  claim if release.obstacles(student, send) returns obstacles {
    (any obstacle in obstacles { outlasts(obstacle, deadline) })
      == is_promised_late(student, send, deadline)
  }
}
