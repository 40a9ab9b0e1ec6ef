import keys { KeyChecks }
import server/scenarios
import ./campus {
  after_degree, after_grades, award, envelopes_made, grade, lift_hold, line, new_person, now, order,
  order_and_mail, place_hold, registrar, with_campus,
}

with scenarios
with Keys, KeyChecks = campus.test_keys()

test "five recipients get their documents now, after grades and after the degree" {
  with_campus(school => {
    (ann, grades, degree) = (school.ann, after_grades(school.spring), after_degree(school.degree))
    placed = order(ann, [
      line("Acme", now),
      line("Yale", grades),
      line("Duke", grades),
      line("Bar", degree),
      line("Bar", degree, "degree_verification"),
      line("Visa office", now),
    ])
    expect placed.text_at("lines.0.status") == "released"
      and placed.int_at("lines.5.copy_number") == 2
    expect envelopes_made() == ["Acme: 1", "Visa office: 2"]

    _ = grade(school.math.client, ann, school.algebra, "A")
    expect envelopes_made(since: 2) == []
    _ = grade(school.history.client, ann, school.rome, "B")
    expect envelopes_made(since: 2) == ["Yale: 3", "Duke: 4"]
    _ = award(ann, school.degree)
    expect envelopes_made(since: 4) == ["Bar: 5 6"]

    expect ann.client.get("/copies/1").json_at("contents.entries.1.grade") == "null"
    expect ann.client.get("/copies/3").text_at("contents.entries.1.grade") == "B"
    expect ann.client.get("/copies/5").int_at("contents.entries.size") == 3
    expect ann.client.get("/copies/6").int_at("contents.entries.size") == 1
  })
}

test "lines wait for the last hold to be lifted, and then share envelopes across orders" {
  with_campus(school => {
    (ann, clerk) = (school.ann, school.clerk)
    (first, second) = (place_hold(clerk, ann), place_hold(clerk, ann))
    _ = order(ann, [line("Yale", now), line("Duke", after_degree(school.degree))])
    _ = order(ann, [line("yale", after_degree(school.degree), "degree_verification")])
    _ = award(ann, school.degree)
    _ = lift_hold(clerk, ann, first)
    expect envelopes_made() == []
    _ = lift_hold(clerk, ann, second)
    expect envelopes_made() == ["Yale: 1 2", "Duke: 3"]
  })
}

test "dropping the last ungraded course releases a line, but dropping them all doesn't" {
  with_campus(school => {
    (ann, bo) = (school.ann, new_person("Bo", "student"))
    campus.enroll(bo, school.rome)
    _ = order(ann, [line("Yale", after_grades(school.spring))])
    bos = order(bo, [line("Yale", after_grades(school.spring))]).int_at("id")
    _ = grade(school.math.client, ann, school.algebra, "A")
    for student in [ann, bo] {
      _ = registrar().delete("/courses/{school.rome}/students/{student.id}")
    }

    expect envelopes_made() == ["Yale: 1"]
    expect bo.client.get("/orders/{bos}").text_at("lines.0.waiting_for.0.type") == "no_courses"
  })
}

test "a student sees only their own envelopes and copies" {
  with_campus(school => {
    bo = new_person("Bo", "student")
    for student in [school.ann, bo] { _ = order(student, [line("Yale", now)]) }
    expect envelopes_made() == ["Yale: 1", "Yale: 2"]
    expect bo.client.get("/envelopes").int_at("items.size") == 1
    expect registrar().get("/envelopes?student_id={bo.id}").int_at("items.0.number") == 2
    expect bo.client.get("/copies/1").status() == 404
    expect bo.client.get("/copies/2").text_at("contents.student_name") == "Bo"
    expect school.math.client.get("/copies/1").status() == 403
  })
}

// An address that's pasted from a web page often has a no-break space.
test "a recipient is the same whichever kind of space it's typed with" {
  with_campus(school => {
    ann = school.ann
    _ = grade(school.math.client, ann, school.algebra, "C")
    _ = order_and_mail(ann, [
      line("Yale Law", now),
      line("Yale\u{a0}Law", now, "degree_verification"),
    ])
    expect envelopes_made() == ["Yale Law: 1 2"]

    corrected = campus.correct_grade(school.math.client, ann, school.algebra, "B")
    _ = order_and_mail(ann, [line("Yale Law", now, address: "1\u{3000}Main \u{202f}St")])
    expect campus.offers_of(corrected) == ["Yale Law 1 replaced"]
  })
}
