import keys { KeyChecks }
import server/access_test { Customer }
import server/scenarios
import ./campus { Person, line, new_person, now, order, registrar, with_server }

with scenarios
with Keys, KeyChecks = campus.test_keys()

// The student has a row in every table, so that each route has something to show or change.
fn set_up_student(name: Str) -> Customer {
  (student, clerk) = (new_person(name, "student"), new_person("Clerk", "clerk"))
  department = new_person("Department", "department")
  term = campus.new_term("Term {student.id}")

  // The first grade isn't corrected, so its request works when it's sent again.
  first_course = campus.new_course(term, department, "C1")
  campus.enroll(student, first_course)
  _ = campus.grade(registrar(), student, first_course, "A")
  course = campus.new_course(term, department, "C2")
  campus.enroll(student, course)
  _ = campus.grade(department.client, student, course, "C")
  degree = campus.new_degree(student, "Degree of {name}")
  _ = order(student, List.filled_by(4, i => line("School {i} of {name}", now)))
  waiting = line("Board of {name}", campus.after_degree(degree), deadline: "2027-03-02")
  _ = order(student, [waiting])
  _ = campus.correct_grade(department.client, student, course, "B")
  recipient = student.client.get("/replacements").int_at("items.3.recipient_id")
  _ = student.client.post("/replacements/{recipient}/accept", "")
  _ = campus.place_hold(clerk, student)
  Customer {
    people: [student.client],
    staff: [registrar(), clerk.client],
    staff_only: [
      "/accounts/*", "/courses/*", "/deadlines", "POST /terms", "/students/:student_id/degrees/*",
      "/students/:student_id/holds/*", "/replacements/:recipient_id/decline",
    ],
    refused: [
      (
        clerk.client,
        "POST PUT DELETE /accounts/* /terms /courses/* /students/:student_id/degrees/*",
      ),
    ],
  }
}

// This finds each route by itself, and fails if one student can see or change another's data.
test "each route keeps students apart" {
  set_time_limit(5m)
  access_test.run(with_server, set_up_student, [
    // Terms are the whole school's, though each set-up adds one.
    :shared("GET /terms"),
    :shared_input("POST /orders", "term_id"),
  ])
}
