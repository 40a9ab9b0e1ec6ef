import keys { KeyChecks }
import server/scenarios
import ./campus {
  Campus, correct_grade, course_json, envelopes_made, grade, line, new_course, new_person, new_term,
  now, offers_of, order, put_title, registrar, replacements, with_an_a_at_yale, with_one_course,
  with_server,
}

with scenarios
with Keys, KeyChecks = campus.test_keys()

test "the registrar adds terms, and anyone who's signed in lists them" {
  with_server(() => {
    ann = new_person("Ann", "student").client
    spring = `{"name":"Spring 2027","grades_due_on":"2027-05-20"}`
    expect ann.post("/terms", spring).status() == 403
    expect registrar().post("/terms", spring).status() == 201
    expect registrar().post("/terms", spring).status() == 409
    expect ann.get("/terms").text_at("items.0.grades_due_on") == "2027-05-20"
  })
}

test "a course needs a term, a department and a code of its own" {
  with_server(() => {
    (term, math) = (new_term("Spring"), new_person("Mathematics", "department"))
    ann = new_person("Ann", "student")
    expect registrar().post("/courses", course_json(99, math.id, "M1")).status() == 400
    expect registrar().post("/courses", course_json(term, ann.id, "M1")).status() == 400
    expect math.client.post("/courses", course_json(term, math.id, "M1")).status() == 403
    expect registrar().post("/courses", course_json(term, math.id, "M1")).status() == 201
    expect registrar().post("/courses", course_json(term, math.id, "M1")).status() == 409
  })
}

test "a department lists only its own courses" {
  with_server(() => {
    (term, math) = (new_term("Spring"), new_person("Mathematics", "department"))
    _ = new_course(term, new_person("History", "department"), "H1")
    _ = new_course(term, math, "M1")
    listed = math.client.get("/courses")
    expect listed.int_at("items.size") == 1 and listed.text_at("items.0.code") == "M1"
    expect registrar().get("/courses").int_at("items.size") == 2
  })
}

// ## Fixing a title

// History's course is entered with this title, and is the second in the catalog.
const old_title: Str = "All about ROME"

fn retitle_rome(school: Campus) {
  expect put_title(registrar(), school.rome, "Rome").status() == 204
}

// Returns a copy's courses, and the copies that it replaces, as in "Rome A, Gaul null [1]".
fn printed(number: Int) -> Text {
  shown = registrar().get("/copies/{number}")
  courses = List.filled_by(shown.int_at("contents.entries.size"), at => {
    letter = shown.json_at("contents.entries.{at}.grade").trim_chars("\"")
    "{shown.text_at("contents.entries.{at}.title")} {letter}"
  })

  "{courses.join(", ")} {shown.json_at("replaces")}"
}

test "only the registrar fixes a title, and nothing else of the course changes" {
  with_one_course(school => {
    shown = [
      registrar().get("/courses").body,
      school.ann.client.get("/students/{school.ann.id}").body,
    ]
    for other in [school.ann, school.history, school.clerk] {
      expect put_title(other.client, school.rome, "Rome").status() == 403
    }

    expect put_title(registrar(), 99, "Rome").status() == 404
    for bad in ["   ", "x".repeat(201), "", "a\u{0}b"] {
      refused = put_title(registrar(), school.rome, bad)
      added = registrar().post("/courses", course_json(school.spring, school.history.id, "H2", bad))
      expect refused.status() == 400 and refused.body == added.body
    }

    expect registrar().put("/courses/{school.rome}/title", `{"title":"Rome","code":"H2"}`).status()
      == 400
    expect registrar().get("/courses").text_at("items.1.title") == old_title

    for _ in 0..2 {
      retitle_rome(school)
      expect registrar().get("/courses").body == shown[0].replace(old_title, "Rome")
      record = school.ann.client.get("/students/{school.ann.id}")
      expect record.text_at("courses.0.title") == "Rome"
        and record.body == shown[1].replace(old_title, "Rome")
    }
  })
}

test "a line that's waiting names the new title, and goes out with it" {
  with_one_course(school => {
    _ = order(school.ann, [
      line("Yale", campus.after_grades(school.spring), deadline: "2027-03-04"),
    ])
    retitle_rome(school)
    waiting = school.ann.client.get("/orders/1")
    expect waiting.text_at("lines.0.status") == "waiting"
    expect waiting.text_at("lines.0.waiting_for.0.code") == "ROME"
    expect waiting.text_at("lines.0.waiting_for.0.title") == "Rome"
    expect registrar().get("/deadlines").text_at("items.0.line.waiting_for.0.title") == "Rome"
    expect grade(school.history.client, school.ann, school.rome, "A").status() == 204
    expect printed(1) == "Rome A []"
  })
}

test "fixing a title sends nothing and stops nothing, and a resent copy has it" {
  with_an_a_at_yale(school => {
    _ = order(school.ann, [line("Duke", now)])
    retitle_rome(school)
    expect registrar().get("/corrections").int_at("items.size") == 0
    expect replacements() == [] and envelopes_made() == ["Yale: 1", "Duke: 2"]
    expect campus.mail_envelope(school.clerk.client, 2).status() == 204
    expect printed(1) == "{old_title} A []" and printed(2) == "{old_title} A []"
    expect campus.resend_envelope(school.clerk.client, 1).status() == 201
    expect printed(3) == "Rome A []"
  })
}

test "a title is fixed for all of its students, and for no other course" {
  with_one_course(school => {
    (bo, sparta) =
      (new_person("Bo", "student"), new_course(school.spring, school.history, "SPARTA", old_title))
    campus.enroll(bo, school.rome)
    campus.enroll(school.ann, sparta)
    retitle_rome(school)
    for student in [school.ann, bo] { _ = order(student, [line("Yale", now)]) }
    expect printed(1) == "Rome null, {old_title} null []" and printed(2) == "Rome null []"
    expect put_title(registrar(), sparta, "Rome").status() == 204
  })
}

test "a void copy keeps the old title, and its line goes out with the new one" {
  with_one_course(school => {
    _ = order(school.ann, [line("Yale", now)])
    hold = campus.place_hold(school.clerk, school.ann)
    retitle_rome(school)
    _ = campus.lift_hold(school.clerk, school.ann, hold)
    expect campus.envelope_statuses() == ["void", "to_mail"]
    expect printed(1) == "{old_title} null []" and printed(2) == "Rome null []"
  })
}

test "a correction keeps the old title and its offer, and its replacement has the new title" {
  with_an_a_at_yale(school => {
    _ = correct_grade(school.history.client, school.ann, school.rome, "B")
    listed = registrar().get("/replacements").body
    retitle_rome(school)
    corrected = registrar().get("/corrections/1")
    expect corrected.text_at("correction.old_entry.title") == old_title
    expect corrected.text_at("correction.new_entry.title") == old_title
    expect registrar().get("/replacements").body == listed
    expect campus.accept_offers(school.ann.client, 1).status() == 201
    expect printed(2) == "Rome B [1]"
  })
}

test "a correction finds its grade's copies under either title" {
  with_an_a_at_yale(school => {
    _ = order(school.ann, [line("Duke", now)])
    retitle_rome(school)
    _ = order(school.ann, [line("Brown", now)])
    _ = campus.mail_envelope(school.clerk.client, 3)
    expect offers_of(correct_grade(school.history.client, school.ann, school.rome, "B"))
      == ["Yale 1 open", "Brown 3 open"]
    expect campus.envelope_statuses() == ["mailed", "void", "mailed", "to_mail"]
    expect printed(4) == "Rome B []"
    expect registrar().get("/corrections/1").text_at("correction.old_entry.title") == "Rome"
  })
}

test "putting a grade back withdraws an offer from before its title was fixed" {
  with_an_a_at_yale(school => {
    removed = correct_grade(school.history.client, school.ann, school.rome, none)
    retitle_rome(school)
    if each(true, false) {
      expect grade(school.history.client, school.ann, school.rome, "A").status() == 204
    } else {
      expect grade(school.history.client, school.ann, school.rome, "B").status() == 204
      expect offers_of(removed) == ["Yale 1 open"]
      _ = correct_grade(school.history.client, school.ann, school.rome, "A")
    }

    expect offers_of(removed) == ["Yale 1 withdrawn"] and replacements() == []
  })
}
