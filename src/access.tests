import keys { KeyChecks }
import server/access_test { Customer }
import server/scenarios
import server/test_db
import ./campus { Person, line, new_person, now, order, order_and_mail, registrar, with_server }

with scenarios
with Keys, KeyChecks = campus.test_keys()

// The student has a row in every table, so that each route has something to show or change.
fn set_up_student(name: Str) -> Customer {
  (student, clerk) = (new_person(name, "student"), new_person("Clerk", "clerk"))
  department = new_person("Department", "department")
  term = campus.new_term("Term {student.id}")

  // The first grade isn't corrected, so its request works when it's sent again.
  first_course = campus.new_course(term, department, "C1")
  campus.enroll(student, first_course)
  _ = campus.grade(registrar(), student, first_course, "A")
  course = campus.new_course(term, department, "C2")
  campus.enroll(student, course)
  _ = campus.grade(department.client, student, course, "C")
  degree = campus.new_degree(student, "Degree of {name}")
  _ = order_and_mail(student, List.filled_by(4, i => line("School {i} of {name}", now)))
  waiting = line("Board of {name}", campus.after_degree(degree), deadline: "2027-03-02")
  _ = order(student, [waiting])
  _ = campus.correct_grade(department.client, student, course, "B")
  recipient = student.client.get("/replacements").int_at("items.3.recipient_id")
  _ = campus.accept_offers(student.client, recipient)
  _ = campus.place_hold(clerk, student)
  Customer {
    people: [student.client],
    staff: [registrar(), clerk.client],
    staff_only: [
      "/accounts/*", "/courses/*", "/deadlines", "POST /terms", "/students/:student_id/degrees/*",
      "/students/:student_id/holds/*", "/replacements/:recipient_id/decline", "POST /envelopes/*",
    ],
    refused: [
      (
        clerk.client,
        "POST PUT DELETE /accounts/* /terms /courses/* /students/:student_id/degrees/*",
      ),
      (clerk.client, "GET /accounts"),
    ],
  }
}

// This finds each route by itself, and fails if one student can see or change another's data.
test "each route keeps students apart" {
  set_time_limit(5m)
  access_test.run(with_server, set_up_student, [
    // Terms are the whole school's, though each set-up adds one.
    :shared("GET /terms"),
    :shared_input("POST /orders", "term_id"),
  ])
}

// Gives the student two courses, and returns the one whose grade was corrected. The other's isn't,
// so its request works when it's sent again.
fn teach(department: Person, student: Person, term: Int, name: Str) -> Int {
  kept = campus.new_course(term, department, "Kept {name} {student.id}")
  corrected = campus.new_course(term, department, "Corrected {name} {student.id}")
  for course in [kept, corrected] { campus.enroll(student, course) }
  _ = campus.grade(department.client, student, kept, "A")
  _ = campus.grade(department.client, student, corrected, "C")
  _ = campus.correct_grade(department.client, student, corrected, "B")
  corrected
}

// Both departments teach Ann, so that only a course's id stands between one and the other's grades.
// She has courses to herself, since a page's cursor that stopped at her would be the same for both,
// and be taken for a leak.
fn set_up_department(name: Str) -> Customer {
  (department, own_student) =
    (new_person(name, "department"), new_person("Student of {name}", "student"))
  term = campus.new_term("Term {department.id}")
  _ = teach(department, Person { id: 2, client: registrar() }, term, name)
  course = teach(department, own_student, term, name)

  // These give each of the office's routes something to show or change.
  classmate = new_person("Classmate of {name}", "student")
  campus.enroll(classmate, course)
  _ = registrar().delete("/courses/{course}/students/{classmate.id}")
  campus.enroll(classmate, course)
  waiting =
    line("A board far away", campus.after_degree(campus.new_degree(own_student, "Master of Arts")))
  _ = order_and_mail(
    own_student,
    [waiting] + List.filled_by(3, i => line("School {i}, far away", now)),
  )
  _ = campus.correct_grade(department.client, own_student, course, "D")
  recipient = own_student.client.get("/replacements").int_at("items.2.recipient_id")
  _ = campus.accept_offers(registrar(), recipient)
  _ = campus.place_hold(Person { id: 1, client: registrar() }, own_student)
  Customer {
    people: [department.client],
    staff: [registrar()],
    staff_only: [
      "/* except /healthz /terms /courses/*",
      "POST /terms /courses",
      "PUT /courses/:id/title",
      "PUT DELETE /courses/:course_id/students/:student_id",
    ],
    never_changes: [
      (
        [department.client],
        """
          select enrollment.* from enrollment join course on course.id = course_id
          where department_id <> {department.id} order by 1, 2
          """,
      ),
      ([department.client], "select student_id, course_id from enrollment order by 1, 2"),
      ([department.client], "select * from course order by id"),
      ([department.client], "select * from term order by id"),
    ],
    never_sees: [
      ([department.client], "select name, address from recipient"),
      ([department.client], "select reason from hold"),
      ([department.client], "select title from degree"),
    ],
  }
}

// Ann is account 2, and has a grade from a third department.
fn with_ann(scene: fn()) {
  with_server(() => {
    (ann, art) = (new_person("Ann", "student"), new_person("Art", "department"))
    course = campus.new_course(campus.new_term("Winter"), art, "A1")
    campus.enroll(ann, course)
    expect ann.id == 2 and campus.grade(art.client, ann, course, "D").status() == 204
    scene()
  })
}

test "each route keeps departments apart" {
  set_time_limit(5m)
  access_test.run(with_ann, set_up_department, [:shared("GET /terms")], read_rows: test_db.rows)
}
