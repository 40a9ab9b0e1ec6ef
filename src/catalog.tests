import keys { KeyChecks }
import server/scenarios
import ./campus {
  Person, correct_grade, course_json, envelopes_made, grade, line, new_course, new_person, new_term,
  now, offers_of, order, order_and_mail, put_title, registrar, replacements, with_server,
}

with scenarios
with Keys, KeyChecks = campus.test_keys()

test "the registrar adds terms, and anyone who's signed in lists them" {
  with_server(() => {
    ann = new_person("Ann", "student").client
    spring = `{"name":"Spring 2027","grades_due_on":"2027-05-20"}`
    expect ann.post("/terms", spring).status() == 403
    expect registrar().post("/terms", spring).status() == 201
    expect registrar().post("/terms", spring).status() == 409
    expect ann.get("/terms").text_at("items.0.grades_due_on") == "2027-05-20"
  })
}

test "a course needs a term, a department and a code of its own" {
  with_server(() => {
    (term, math) = (new_term("Spring"), new_person("Mathematics", "department"))
    ann = new_person("Ann", "student")
    expect registrar().post("/courses", course_json(99, math.id, "M1")).status() == 400
    expect registrar().post("/courses", course_json(term, ann.id, "M1")).status() == 400
    expect math.client.post("/courses", course_json(term, math.id, "M1")).status() == 403
    expect registrar().post("/courses", course_json(term, math.id, "M1")).status() == 201
    expect registrar().post("/courses", course_json(term, math.id, "M1")).status() == 409
  })
}

test "a department lists only its own courses" {
  with_server(() => {
    (term, math) = (new_term("Spring"), new_person("Mathematics", "department"))
    _ = new_course(term, new_person("History", "department"), "H1")
    _ = new_course(term, math, "M1")
    listed = math.client.get("/courses")
    expect listed.int_at("items.size") == 1 and listed.text_at("items.0.code") == "M1"
    expect registrar().get("/courses").int_at("items.size") == 2
  })
}

// ## Fixing a title

// Ann takes History's H101, which was entered as "Rmoe".
data Typo { ann: Person, clerk: Person, history: Person, spring: Int, h101: Int }

fn with_typo(scene: fn(Typo)) {
  with_server(() => {
    (ann, clerk) = (new_person("Ann", "student"), new_person("Cy", "clerk"))
    (history, spring) = (new_person("History", "department"), new_term("Spring"))
    h101 = new_course(spring, history, "H101", "Rmoe")
    campus.enroll(ann, h101)
    scene(Typo { ann, clerk, history, spring, h101 })
  })
}

fn Typo.fix(self) { expect put_title(registrar(), @h101, "Rome").status() == 204 }

fn Typo.post(self, letter: Str) {
  expect grade(@history.client, @ann, @h101, letter).status() == 204
}

fn Typo.correct(self, letter: Str?) -> scenarios.Reply {
  correct_grade(@history.client, @ann, @h101, letter)
}

// Returns a copy's courses, and the copies that it replaces, as in "Rome A, Gaul null [1]".
fn printed(number: Int) -> Text {
  shown = registrar().get("/copies/{number}")
  courses = List.filled_by(shown.int_at("contents.entries.size"), at => {
    letter = shown.json_at("contents.entries.{at}.grade").trim_chars("\"")
    "{shown.text_at("contents.entries.{at}.title")} {letter}"
  })

  "{courses.join(", ")} {shown.json_at("replaces")}"
}

test "only the registrar fixes a title, and nothing else of the course changes" {
  with_typo(school => {
    shown = [
      registrar().get("/courses").body,
      school.ann.client.get("/students/{school.ann.id}").body,
    ]
    for other in [school.ann, school.history, school.clerk] {
      expect put_title(other.client, school.h101, "Rome").status() == 403
    }

    expect put_title(registrar(), 99, "Rome").status() == 404
    for bad in ["   ", "x".repeat(201), "", "a\u{0}b"] {
      refused = put_title(registrar(), school.h101, bad)
      added = registrar().post("/courses", course_json(school.spring, school.history.id, "H2", bad))
      expect refused.status() == 400 and refused.body == added.body
    }

    expect registrar().put("/courses/{school.h101}/title", `{"title":"Rome","code":"H2"}`).status()
      == 400
    expect registrar().get("/courses").text_at("items.0.title") == "Rmoe"

    for _ in 0..2 {
      school.fix()
      expect registrar().get("/courses").body == shown[0].replace("Rmoe", "Rome")
      record = school.ann.client.get("/students/{school.ann.id}")
      expect record.text_at("courses.0.title") == "Rome"
        and record.body == shown[1].replace("Rmoe", "Rome")
    }
  })
}

test "a line that's waiting names the new title, and goes out with it" {
  with_typo(school => {
    _ = order(school.ann, [
      line("Yale", campus.after_grades(school.spring), deadline: "2027-03-04"),
    ])
    school.fix()
    waiting = school.ann.client.get("/orders/1")
    expect waiting.text_at("lines.0.status") == "waiting"
    expect waiting.text_at("lines.0.waiting_for.0.code") == "H101"
    expect waiting.text_at("lines.0.waiting_for.0.title") == "Rome"
    expect registrar().get("/deadlines").text_at("items.0.line.waiting_for.0.title") == "Rome"
    school.post("A")
    expect printed(1) == "Rome A []"
  })
}

test "fixing a title sends nothing and stops nothing, and a resent copy has it" {
  with_typo(school => {
    school.post("A")
    _ = order_and_mail(school.ann, [line("Yale", now)])
    _ = order(school.ann, [line("Duke", now)])
    school.fix()
    expect registrar().get("/corrections").int_at("items.size") == 0
    expect replacements() == [] and envelopes_made() == ["Yale: 1", "Duke: 2"]
    expect campus.mail_envelope(school.clerk.client, 2).status() == 204
    expect printed(1) == "Rmoe A []" and printed(2) == "Rmoe A []"
    expect campus.resend_envelope(school.clerk.client, 1).status() == 201
    expect printed(3) == "Rome A []"
  })
}

test "a title is fixed for all of its students, and for no other course" {
  with_typo(school => {
    (bo, h102) =
      (new_person("Bo", "student"), new_course(school.spring, school.history, "H102", "Rmoe"))
    campus.enroll(bo, school.h101)
    campus.enroll(school.ann, h102)
    school.fix()
    for student in [school.ann, bo] { _ = order(student, [line("Yale", now)]) }
    expect printed(1) == "Rome null, Rmoe null []" and printed(2) == "Rome null []"
    expect put_title(registrar(), h102, "Rome").status() == 204
  })
}

test "a void copy keeps the old title, and its line goes out with the new one" {
  with_typo(school => {
    _ = order(school.ann, [line("Yale", now)])
    hold = campus.place_hold(school.clerk, school.ann)
    school.fix()
    _ = campus.lift_hold(school.clerk, school.ann, hold)
    expect campus.envelope_statuses() == ["void", "to_mail"]
    expect printed(1) == "Rmoe null []" and printed(2) == "Rome null []"
  })
}

test "a correction keeps the old title and its offer, and its replacement has the new title" {
  with_typo(school => {
    school.post("A")
    _ = order_and_mail(school.ann, [line("Yale", now)])
    _ = school.correct("B")
    listed = registrar().get("/replacements").body
    school.fix()
    corrected = registrar().get("/corrections/1")
    expect corrected.text_at("correction.old_entry.title") == "Rmoe"
    expect corrected.text_at("correction.new_entry.title") == "Rmoe"
    expect registrar().get("/replacements").body == listed
    expect campus.accept_offers(school.ann.client, 1).status() == 201
    expect printed(2) == "Rome B [1]"
  })
}

test "a correction finds its grade's copies under either title" {
  with_typo(school => {
    school.post("A")
    _ = order_and_mail(school.ann, [line("Yale", now)])
    _ = order(school.ann, [line("Duke", now)])
    school.fix()
    _ = order(school.ann, [line("Brown", now)])
    _ = campus.mail_envelope(school.clerk.client, 3)
    expect offers_of(school.correct("B")) == ["Yale 1 open", "Brown 3 open"]
    expect campus.envelope_statuses() == ["mailed", "void", "mailed", "to_mail"]
    expect printed(4) == "Rome B []"
    expect registrar().get("/corrections/1").text_at("correction.old_entry.title") == "Rome"
  })
}

test "putting a grade back withdraws an offer from before its title was fixed" {
  with_typo(school => {
    school.post("A")
    _ = order_and_mail(school.ann, [line("Yale", now)])
    removed = school.correct(none)
    school.fix()
    if each(true, false) {
      school.post("A")
    } else {
      school.post("B")
      expect offers_of(removed) == ["Yale 1 open"]
      _ = school.correct("A")
    }

    expect offers_of(removed) == ["Yale 1 withdrawn"] and replacements() == []
  })
}
