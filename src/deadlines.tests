import keys { KeyChecks }
import server/scenarios
import ./campus {
  after_degree, after_grades, grade, line, new_person, now, order, place_hold, registrar,
  with_campus,
}
import ./release { Obstacle, When }

with scenarios
with Keys, KeyChecks = campus.test_keys()

// Returns each threatened line's recipient and threat, and the departments that it's waiting for.
fn report(query: Str = "") -> List<Text> {
  campus.list_deadlines(query).items
    .map(item => ([item.line.recipient.name, item.threat] + item.departments()).join(" "))
}

// It's 2027-03-01. Grades are due on 05-20, and the degree is expected on 06-10.
test "the registrar sees which deadlines are threatened, and whose grade is missing" {
  with_campus(school => {
    (ann, grades, degree) = (school.ann, after_grades(school.spring), after_degree(school.degree))
    _ = order(ann, [
      line("Sent", now, deadline: "2027-03-02"),
      line("Open", grades),
      line("Safe", grades, deadline: "2027-05-20"),
      line("Bar", degree, deadline: "2027-06-09"),
      line("Yale", grades, deadline: "2027-05-19"),
      line("Duke", grades, deadline: "2027-02-28"),
    ])
    campus.mail_all()
    expect report() == [
      "Duke overdue Mathematics History",
      "Yale expected_too_late Mathematics History",
      "Bar expected_too_late",
    ]
    expect report("?within_days=80").has("Safe near Mathematics History")

    _ = grade(school.math.client, ann, school.algebra, "A")
    expect report("?limit=1") == ["Duke overdue History"]
    expect report("?limit=1&after={registrar().get("/deadlines?limit=1").text_at("next")}")
      == ["Yale expected_too_late History"]
    _ = grade(school.history.client, ann, school.rome, "A")
    campus.mail_all()
    expect report() == ["Bar expected_too_late"]

    for person in [ann, school.math] { expect person.client.get("/deadlines").status() == 403 }
  })
}

test "a hold threatens a deadline as it comes near" {
  with_campus(school => {
    ann = school.ann
    _ = place_hold(school.clerk, ann)
    for course in [school.algebra, school.rome] { _ = grade(registrar(), ann, course, "A") }
    placed = order(ann, [
      line("Yale", now, deadline: "2027-03-08"),
      line("Duke", after_grades(school.spring), deadline: "2027-03-09"),
    ])
    expect report() == ["Yale near"]

    scenarios.kill()
    scenarios.wait(scenarios.day * 8)
    scenarios.start([])
    expect report() == ["Yale overdue", "Duke near"]
    _ = ann.client.delete(campus.line_path(placed, 0))
    expect report() == ["Duke near"]
  })
}

// Ann's one course is History's. Her deadlines are yesterday, in 7 days, in 8, in 400 and never.
fn await_grade_due_on(day: Str) -> (campus.Person, Int) {
  (ann, spring) = (new_person("Ann", "student"), campus.new_term("Spring", day))
  course = campus.new_course(spring, new_person("History", "department"), "H101")
  campus.enroll(ann, course)
  grades = after_grades(spring)
  _ = order(ann, [
    line("Past", grades, deadline: "2027-02-28"),
    line("Week", grades, deadline: "2027-03-08"),
    line("Later", grades, deadline: "2027-03-09"),
    line("Far", grades, deadline: "2028-04-04"),
    line("Open", grades),
  ])
  (ann, course)
}

test "a late grade threatens a deadline however far off it is, until it's posted" {
  campus.with_server(() => {
    (ann, course) = await_grade_due_on("2027-02-28")
    expect report() == [
      "Past overdue History",
      "Week near History",
      "Later running_late History",
      "Far running_late History",
    ]

    _ = place_hold(new_person("Cy", "clerk"), ann)
    _ = grade(registrar(), ann, course, "A")
    expect report() == ["Past overdue", "Week near"]
  })
}

test "a grade that's due today isn't late" {
  campus.with_server(() => {
    _ = await_grade_due_on("2027-03-01")
    expect report() == ["Past overdue History", "Week near History"]
  })
}

test "a term with no course yet, and a late degree, threaten a deadline too" {
  with_campus(school => {
    fall = after_grades(campus.new_term("Fall", "2027-03-31"))
    _ = order(school.ann, [
      line("Early", fall, deadline: "2027-03-30"),
      line("Safe", fall, deadline: "2027-03-31"),
      line("Bar", degree_due(school.ann, "2027-02-28"), deadline: "2027-04-30"),
    ])
    expect report() == ["Early expected_too_late", "Bar running_late"]
    expect registrar().get("/deadlines").json_at("items.0.line.waiting_for")
      == `[{"type":"no_courses"}]`
  })
}

// ## The query for candidates, against the rule itself

data ShownLine {
  id: Int,
  send: When,
  deadline: Date,
  status: lines.Status,
  waiting_for: List<Obstacle>,
}

data ShownOrder is Json { lines: List<ShownLine> }
data Term { id: Int, grades_due_on: Date }
data Terms is Json { items: List<Term> }

// Returns each listed line's id and threat.
fn on_every_page(query: Str) -> List<(Int, Text)> {
  var found = List<(Int, Text)>(), after = ""
  loop {
    page = campus.list_deadlines("?{query}&after={after}")
    found.append(page.items.map(item => (item.line.id, item.threat)))
    after = page.next else return found
  }
}

// Returns the ids of orders that wait for each thing, and are due on and beside each day
// that matters to any student.
fn order_around_each_day(student: campus.Person, sends: [Text]) -> List<Int> {
  days = [
    "2027-02-28", "2027-03-01", "2027-03-02", "2027-03-08", "2027-03-09", "2027-04-09",
    "2027-04-10", "2027-05-19", "2027-05-20", "2027-06-09", "2027-06-10", "2027-12-19",
    "2027-12-20", "9999-12-31",
  ]
  sends.map(send => order(student, days.map(day => line("Yale", send, deadline: day))).int_at("id"))
}

fn degree_due(student: campus.Person, day: Str) -> Text {
  after_degree(campus.new_degree(student, "MA", expected_on: day))
}

test "the list has just the lines that the rule calls threatened, whoever's they are" {
  set_time_limit(120s)
  with_campus(school => {
    (ann, bo, di) = (school.ann, new_person("Bo", "student"), new_person("Di", "student"))
    autumn = campus.new_term("Autumn 2027", "2027-12-20")
    logic = campus.new_course(autumn, school.math, "LOGIC")

    // Ann's grades are in early, but she has a hold. Bo has no spring course. Di has an incomplete.
    for course in [school.algebra, school.rome] { _ = grade(registrar(), ann, course, "A") }
    _ = place_hold(school.clerk, ann)
    for student in [ann, bo] { campus.enroll(student, logic) }
    campus.enroll(di, school.rome)
    _ = grade(registrar(), di, school.rome, "I")

    eve = new_person("Eve", "student")
    campus.enroll(eve, school.rome)
    _ = grade(registrar(), eve, school.rome, "A")

    // Nobody has a course in these, whose grades were due yesterday and are due today.
    (late, due) = (campus.new_term("Late", "2027-02-28"), campus.new_term("Due", "2027-03-01"))

    terms = [copy now, after_grades(school.spring), after_grades(autumn)]
    orders = order_around_each_day(ann, terms + [after_degree(school.degree)])
      + order_around_each_day(
        bo,
        terms[1..] + [degree_due(bo, "2027-04-10"), degree_due(bo, "2027-12-20")],
      )
      + order_around_each_day(di, terms[1..] + [degree_due(di, "2027-02-01")])
      + order_around_each_day(di, [
        after_grades(late),
        after_grades(due),
        degree_due(di, "2027-03-01"),
      ])
      + order_around_each_day(eve, terms[..2])

    // Eve's lines that waited for grades are still in the mail room, and her others have left it.
    expect campus.mail_envelope(registrar(), 1).status() == 204
    waiting = orders
      .flat_map(id => json.decode<ShownOrder>(registrar().get("/orders/{id}").body).lines)
      .filter(shown => shown.status is :waiting or shown.waiting_for is [:mailing(_)])
      .sorted_by(shown => (shown.deadline, shown.id))
    expect waiting.size == 15 * 14

    due_days = Map.of(
      json.decode<Terms>(registrar().get("/terms").body).items,
      term => (term.id, term.grades_due_on),
    )
    today = Date { year: 2027, month: 3, day: 1 }
    warnings: List<WarningDays> = [0, 7, 79, 3650]
    for warning in warnings {
      expect on_every_page("within_days={warning}&limit=13") == waiting.filter_map(shown => {
        grades_due_on = if shown.send is :after_grades(term) {
          due_days.get(term.term_id)
        } else {
          none
        }

        expected = threats.expected_day(shown.waiting_for, grades_due_on)
        threat = try threats.threat(shown.deadline, expected, today, warning)
        (shown.id, copy threat.name)
      })
    }
  })
}
