// Compares the server with a plain version on random histories. The plain version, the steps and
// the checks are in model/.
import keys { KeyChecks }
import random
import server/scenarios
import ./campus { Campus, registrar, with_campus }
import ./model/checks
import ./model/plain { Course, Model, Term, Titles, Totals, date_of }
import ./model/steps { Step, Student, World, mail_one, take_a_step }

with scenarios
with Keys, KeyChecks = campus.test_keys()

// Returns two students who take the same courses.
fn enroll_ann_and_bo(school: Campus) -> List<Student> {
  autumn = campus.new_term("Autumn 2027", date_of(Term.autumn.grades_due))
  expect Term.all.map(term => term.id) == [school.spring, autumn]
  logic = campus.new_course(autumn, school.math, "LOGIC")
  expect Course.all.map(course => course.id) == [school.algebra, school.rome, logic]
  bo = campus.new_person("Bo", "student")
  bos_degree = campus.new_degree(bo, "Bachelor of Arts", expected_on: date_of(40))
  students: List<Student> = [
    Student {
      person: school.ann,
      degree_id: school.degree,
      model: Model { name: "Ann", degree_due: 101 },
    },
    Student { person: bo, degree_id: bos_degree, model: Model { name: "Bo", degree_due: 40 } },
  ]
  for student in students {
    for course in Course.all { campus.enroll(student.person, course.id) }
  }

  students
}

// The first `active` students take the steps, and write to the same recipients. If mailing isn't
// one of the steps, each envelope is mailed as soon as it's made.
fn compare_on_a_history(seed: u64, active: Int, how_often: fn(Step) -> Int) {
  choices = Step.all.flat_map(step => List.filled(how_often(step), step))
  with_campus(school => {
    titles: Titles = Map.of(Course.all, course => (course, "All about {course.name.upper_ascii()}"))
    var students = enroll_ann_and_bo(school)
    var world = World { school, rng: random.new(seed), titles }
    var totals = Totals {}, bodies = List<Text>()
    for _ in 0..100 {
      edit student = students[world.rng.below(active)]
      step = choices[world.rng.below(choices.size)]
      take_a_step(edit student, step, edit world)
      made = campus.envelopes_made(since: totals.envelopes)
      expect made == student.model.settle(edit totals, world.titles)
      while bodies.size < totals.copies {
        bodies.push(checks.copy_as_issued(registrar(), bodies.size + 1, :to_mail))
      }

      while not choices.has(:mail) and student.model.unmailed().first() is some(fresh) {
        mail_one(edit student.model, fresh)
      }

      for either in students { checks.expect_outdated(either.model, either.person.client) }
      checks.expect_deadlines(students.flat_map(either => either.model.threatened(world.today)))
    }

    for student in students {
      for sent in student.model.issued {
        body = checks.copy_as_issued(student.person.client, sent.number, sent.status)
        expect body == bodies[sent.number - 1]
        checks.expect_copy(student.model, sent, body)
      }
    }
  })
}

test "the server agrees with a plain version" (seed: u64) {
  set_time_limit(5m)
  compare_on_a_history(seed, active: 2, step => step.usual)
}

test "the server agrees with a plain version when corrections and answers pile up" (seed: u64) {
  set_time_limit(5m)
  compare_on_a_history(seed, active: 1, step => step.around_offers)
}

test "the server agrees with a plain version when envelopes wait in the mail room" (seed: u64) {
  set_time_limit(5m)
  compare_on_a_history(seed, active: if seed % 3 == 2 { 2 } else { 1 }, step => step.slow_mail)
}
