import keys { KeyChecks }
import server/scenarios
import server/two_worlds
import ./campus {
  Campus, after_degree, after_grades, correct_grade, grade, line, new_person, now, order,
  with_server,
}

with scenarios
with Keys, KeyChecks = campus.test_keys()

// Each of these runs in two worlds that differ in a secret, and fails if anything that an outsider
// is sent differs: in the scene itself, or afterward from any route.

test "a department can't tell who was sent a grade, or who is waiting for one" {
  set_time_limit(5m)
  two_worlds.run(with_server, worlds => {
    school = campus.new_campus()
    (ann, math, history) = (school.ann, school.math.client, school.history.client)
    _ = grade(math, ann, school.algebra, "C")
    _ = worlds.secretly(owner: ann.client, outsiders: [math, history], () => order(ann, [
      line("Yale", now),
      line("Duke", after_grades(school.spring), deadline: "2027-03-02"),
      line("Bar", after_degree(school.degree)),
    ]))
    try_to_mail(school, 1)

    // In one world, these make an offer, withdraw it, release a line, and make two more.
    // The last makes a follow-up, once Yale has been sent a blank.
    _ = correct_grade(math, ann, school.algebra, "B")
    _ = correct_grade(math, ann, school.algebra, "C")
    _ = grade(history, ann, school.rome, "A")
    try_to_mail(school, 2)
    _ = correct_grade(math, ann, school.algebra, none)
    _ = campus.accept_offers(ann.client, 1)
    try_to_mail(school, 3)
    _ = grade(math, ann, school.algebra, "D")
    for department in [math, history] { _ = department.delete("/orders/1/lines/3") }
  })
}

test "a department can't tell another's grade, even one that keeps a line waiting" {
  set_time_limit(5m)
  two_worlds.run(with_server, worlds => {
    school = campus.new_campus()
    (ann, math, history) = (school.ann, school.math.client, school.history.client)
    _ = order(ann, [line("Yale", after_grades(school.spring))])
    _ = worlds.secretly(
      owner: history,
      outsiders: [math],
      () => grade(history, ann, school.rome, "F"),
    )
    _ = grade(math, ann, school.rome, "A")
    _ = correct_grade(math, ann, school.rome, "A")
    _ = grade(math, ann, school.algebra, "C")

    // In one world, this voids Yale's envelope.
    _ = correct_grade(math, ann, school.algebra, "B")
  })
}

// Ids and numbers are the whole school's, so Ann orders as much in both worlds.
test "a student can't tell another's grades, or whom they wrote to" {
  set_time_limit(5m)
  two_worlds.run(with_server, worlds => {
    school = campus.new_campus()
    (ann, bo) = (school.ann, new_person("Bo", "student"))
    campus.enroll(bo, school.algebra)
    _ = worlds.secretly_either(
      owner: ann.client,
      outsiders: [bo.client],
      () => send_grade(school, "F", to: "Yale"),
      () => send_grade(school, "A", to: "Duke"),
    )
    try_to_mail(school, 1)
    _ = correct_grade(school.math.client, ann, school.algebra, "B")
    _ = order(bo, [line("Yale", now), line("Duke", after_grades(school.spring))])
    try_to_mail(school, 2)
    _ = bo.client.delete("/orders/1/lines/1")
    _ = campus.accept_offers(bo.client, 1)
  })
}

// The clerk asks even in a world that has no such envelope, since each request moves the clock.
fn try_to_mail(school: Campus, number: Int) {
  _ = campus.mail_envelope(school.clerk.client, number)
}

fn send_grade(school: Campus, letter: Str, to: Str) -> scenarios.Reply {
  _ = grade(school.math.client, school.ann, school.algebra, letter)
  order(school.ann, [line(to, now)])
}
