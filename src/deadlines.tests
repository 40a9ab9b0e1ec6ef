import keys { KeyChecks }
import server/scenarios
import ./campus {
  after_degree, after_grades, grade, line, now, order, place_hold, registrar, with_campus,
}
import ./recipients

with scenarios
with Keys, KeyChecks = campus.test_keys()

data Blame { department: Text? = none }
data ListedLine { recipient: recipients.Recipient, waiting_for: List<Blame> }
data Listed { threat: Text, line: ListedLine }
data Report is Json { items: List<Listed> }

// Returns each threatened line's recipient and threat, and the departments that it's waiting for.
fn report(query: Str = "") -> List<Text> {
  json.decode<Report>(registrar().get("/deadlines{query}").body).items.map(item => {
    departments = item.line.waiting_for.filter_map(blame => blame.department)
    ([item.line.recipient.name, item.threat] + departments).join(" ")
  })
}

// It's 2027-03-01. Grades are due on 05-20, and the degree is expected on 06-10.
test "the registrar sees which deadlines are threatened, and whose grade is missing" {
  with_campus(school => {
    (ann, grades, degree) = (school.ann, after_grades(school.spring), after_degree(school.degree))
    _ = order(ann, [
      line("Sent", now, deadline: "2027-03-02"),
      line("Open", grades),
      line("Safe", grades, deadline: "2027-05-20"),
      line("Bar", degree, deadline: "2027-06-09"),
      line("Yale", grades, deadline: "2027-05-19"),
      line("Duke", grades, deadline: "2027-02-28"),
    ])
    expect report() == [
      "Duke overdue Mathematics History",
      "Yale expected_too_late Mathematics History",
      "Bar expected_too_late",
    ]
    expect report("?within_days=80").has("Safe near Mathematics History")

    _ = grade(school.math.client, ann, school.algebra, "A")
    expect report("?limit=1") == ["Duke overdue History"]
    expect report("?limit=1&after={registrar().get("/deadlines?limit=1").text_at("next")}")
      == ["Yale expected_too_late History"]
    _ = grade(school.history.client, ann, school.rome, "A")
    expect report() == ["Bar expected_too_late"]

    for person in [ann, school.math] { expect person.client.get("/deadlines").status() == 403 }
  })
}

test "a hold threatens a deadline as it comes near" {
  with_campus(school => {
    ann = school.ann
    _ = place_hold(school.clerk, ann)
    for course in [school.algebra, school.rome] { _ = grade(registrar(), ann, course, "A") }
    placed = order(ann, [
      line("Yale", now, deadline: "2027-03-08"),
      line("Duke", after_grades(school.spring), deadline: "2027-03-09"),
    ])
    expect report() == ["Yale near"]

    scenarios.kill()
    scenarios.wait(scenarios.day * 8)
    scenarios.start([])
    expect report() == ["Yale overdue", "Duke near"]
    _ = ann.client.delete(campus.line_path(placed, 0))
    expect report() == ["Duke near"]
  })
}
