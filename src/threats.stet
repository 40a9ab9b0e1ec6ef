// Decides whether a waiting line's deadline is threatened.
import json { Json }
import time { Date }
import ./release { Obstacle }

pub type Threat = overdue | expected_too_late | near
pub Threat is Json

pub type WarningDays = Int where 0 <= it <= 3650

// The day by which an obstacle should be gone. Nobody has promised a day for the others.
fn expected_on(obstacle: Obstacle) -> Date? {
  match obstacle {
    :missing_grade(course) => course.grades_due_on
    :not_awarded(degree) => degree.expected_on
    :hold(_) | :no_courses => none
  }
}

spec fn outlasts(obstacle: Obstacle, deadline: Date) -> Bool {
  (obstacle is :missing_grade(course) and course.grades_due_on > deadline)
    or (obstacle is :not_awarded(degree) and degree.expected_on > deadline)
}

pub fn threat(deadline: Date, obstacles: [Obstacle], today: Date, warning: WarningDays) -> Threat? {
  claim (result == :overdue) == (deadline.day_number() < today.day_number())
  claim (result is not none)
    == (deadline.day_number() <= today.day_number() + warning
      or any obstacle in obstacles { outlasts(obstacle, deadline) })

  // What would hurt: hearing nothing by the day itself, however short the warning.
  claim if deadline == today { result is not none }

  days_left = deadline.day_number() - today.day_number()
  if days_left < 0 { return :overdue }
  if obstacles.any(obstacle => expected_on(obstacle) is some(day) and day > deadline) {
    return :expected_too_late
  }

  if days_left <= warning { :near } else { none }
}
