import keys { KeyChecks }
import server/scenarios
import ./campus {
  after_grades, correct_grade, envelopes_made, grade, line, mail_all, new_person, now, offers_of,
  order_and_mail, with_campus,
}
import ./record { Grade }

with scenarios
with Keys, KeyChecks = campus.test_keys()

test "a corrected grade is offered to just those who were sent it, whose copies stay as they were" {
  with_campus(school => {
    (ann, bo, math) = (school.ann, new_person("Bo", "student"), school.math.client)
    campus.enroll(bo, school.algebra)
    _ = order_and_mail(ann, [line("Early", now)])
    for student in [ann, bo] { _ = grade(math, student, school.algebra, "C") }
    _ = order_and_mail(ann, [
      line("Yale", now),
      line("Bar", now, "degree_verification"),
      line("Later", after_grades(school.spring)),
    ])
    _ = order_and_mail(bo, [line("Yale", now)])
    before = ann.client.get("/copies/2").body

    first = correct_grade(math, ann, school.algebra, "B")
    expect first.status() == 201 and not first.contains("Yale")
    expect offers_of(first) == ["Yale 2 open"]
    expect ann.client.get("/copies/2").body == before

    // Yale never saw the B.
    _ = grade(school.history.client, ann, school.rome, "B")
    mail_all()
    expect offers_of(correct_grade(math, ann, school.algebra, "A")) == ["Later 5 open"]

    listed = ann.client.get("/corrections")
    expect listed.text_at("items.0.old_entry.grade") == "C"
      and listed.text_at("items.0.new_entry.grade") == "B"
    expect bo.client.get("/corrections").int_at("items.size") == 0
    expect bo.client.get("/corrections/{first.int_at("id")}").status() == 404
  })
}

test "a correction finds every copy, however many there are" {
  with_campus(school => {
    _ = grade(school.math.client, school.ann, school.algebra, "C")
    _ = order_and_mail(school.ann, List.filled(21, line("Yale", now)))
    corrected = correct_grade(school.math.client, school.ann, school.algebra, "B")
    expect offers_of(corrected) == List.filled_by(21, i => "Yale {i + 1} open")
  })
}

test "corrections are listed by student, but a student can't ask for another's" {
  campus.with_an_a_at_yale(school => {
    (ann, bo, history) = (school.ann, new_person("Bo", "student"), school.history.client)
    campus.enroll(bo, school.rome)
    _ = grade(history, bo, school.rome, "B")
    for student in [ann, bo] { _ = correct_grade(history, student, school.rome, "C") }
    for (student_id, id) in [(ann.id, 1), (bo.id, 2)] {
      listed = campus.registrar().get("/corrections?student_id={student_id}")
      expect listed.int_at("items.size") == 1 and listed.int_at("items.0.id") == id
    }

    expect bo.client.get("/corrections?student_id={ann.id}").int_at("items.size") == 0
  })
}

test "a correction needs a posted grade, a different one, and the course's own department" {
  with_campus(school => {
    (ann, math) = (school.ann, school.math.client)
    expect correct_grade(math, ann, school.algebra, "A").status() == 409
    _ = grade(math, ann, school.algebra, "A")
    expect correct_grade(math, ann, school.algebra, "A").status() == 409
    expect correct_grade(school.history.client, ann, school.algebra, "B").status() == 404
    expect correct_grade(ann.client, ann, school.algebra, "A+").status() == 403
    expect math.post("/courses/{school.algebra}/students/{ann.id}/corrections", `{"reason":"x"}`)
        .status()
      == 400
    expect ann.client.get("/corrections").int_at("items.size") == 0
  })
}

test "a removed grade holds a line again, and finishing an incomplete releases it" {
  with_campus(school => {
    (ann, math) = (school.ann, school.math.client)
    _ = order_and_mail(ann, [line("Yale", after_grades(school.spring))])
    _ = grade(math, ann, school.algebra, "A")
    expect correct_grade(math, ann, school.algebra, none).status() == 201
    _ = grade(school.history.client, ann, school.rome, "B")
    _ = grade(math, ann, school.algebra, "I")
    expect envelopes_made() == []
    expect offers_of(correct_grade(math, ann, school.algebra, "B")) == []
    expect envelopes_made() == ["Yale: 1"]
  })
}

// The database works out how each grade is printed for itself, so it has to agree about them all.
test "every grade can be sent, corrected and corrected to" {
  with_campus(school => {
    (ann, math) = (school.ann, school.math.client)
    _ = grade(math, ann, school.algebra, "I")
    for at, next in Grade.all {
      _ = order_and_mail(ann, [line("Yale", now)])
      letter = json.decode<Text>(json.encode(next))
      expect offers_of(correct_grade(math, ann, school.algebra, letter)) == ["Yale {at + 1} open"]
    }
  })
}
