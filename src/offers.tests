import keys { KeyChecks }
import server/scenarios
import ./campus {
  accept_offers, after_grades, correct_grade, decline_offers, envelopes_made, grade, line, mail_all,
  now, offers_of, order_and_mail, registrar, replacements, with_an_a_at_yale, with_campus,
  with_one_course,
}

with scenarios
with Keys, KeyChecks = campus.test_keys()

test "a fresh copy closes its recipient's offers for that document" {
  with_campus(school => {
    (ann, math, history) = (school.ann, school.math.client, school.history.client)
    _ = grade(math, ann, school.algebra, "C")
    _ = grade(history, ann, school.rome, "C")
    _ = order_and_mail(ann, [line("Yale", now), line("Duke", now)])
    first = correct_grade(math, ann, school.algebra, "B")
    second = correct_grade(history, ann, school.rome, "B")

    _ = order_and_mail(ann, [line("Duke", now, "degree_verification"), line("Yale", now)])
    for corrected in [first, second] {
      expect offers_of(corrected) == ["Yale 1 replaced", "Duke 2 open"]
    }

    expect ann.client.get("/copies/3").json_at("replaces") == "[]"
    expect ann.client.get("/copies/4").json_at("replaces") == "[1]"
  })
}

test "putting the old grade back withdraws its offers" {
  with_campus(school => {
    (ann, math) = (school.ann, school.math.client)
    _ = grade(math, ann, school.algebra, "C")
    _ = order_and_mail(ann, [line("Yale", now)])
    raised = correct_grade(math, ann, school.algebra, "B")
    _ = order_and_mail(ann, [line("Duke", now)])
    lowered = correct_grade(math, ann, school.algebra, "C")
    expect offers_of(raised) == ["Yale 1 withdrawn"] and offers_of(lowered) == ["Duke 2 open"]

    removed = correct_grade(math, ann, school.algebra, none)
    expect offers_of(removed) == ["Yale 1 open"]
    _ = grade(math, ann, school.algebra, "C")
    expect offers_of(removed) == ["Yale 1 withdrawn"] and offers_of(lowered) == ["Duke 2 open"]
  })
}

// ## Follow-ups

test "a recipient whose replacement went out blank is offered the grade that follows" {
  with_one_course(school => {
    (ann, history) = (school.ann, school.history.client)
    _ = order_and_mail(ann, [line("Duke", now), line("Yale", after_grades(school.spring))])
    _ = grade(history, ann, school.rome, "A")
    mail_all()
    expect envelopes_made() == ["Duke: 1", "Yale: 2"] and replacements() == []
    removed = correct_grade(history, ann, school.rome, none)
    _ = accept_offers(ann.client, 2)
    mail_all()
    _ = order_and_mail(ann, [line("Duke", now)])
    expect envelopes_made(since: 2) == ["Yale: 3", "Duke: 4"]
    expect ann.client.get("/copies/3").json_at("contents.entries.0.grade") == "null"
    expect ann.client.get("/copies/3").json_at("replaces") == "[2]"

    _ = grade(history, ann, school.rome, "F")
    expect replacements() == ["Yale copies [3] corrections [] made 2"]
    expect registrar().get("/replacements").json_at("items.0.to_order") == `["transcript"]`
    expect offers_of(removed) == ["Yale 2 replaced"]

    expect accept_offers(ann.client, 2).status() == 201
    mail_all()
    expect ann.client.get("/copies/5").text_at("contents.entries.0.grade") == "F"
    expect ann.client.get("/copies/5").json_at("replaces") == "[3]"
    expect replacements() == []
  })
}

test "a line that the same grade releases replaces the blank copy" {
  with_an_a_at_yale(school => {
    (ann, history) = (school.ann, school.history.client)
    _ = correct_grade(history, ann, school.rome, none)
    _ = order_and_mail(ann, [line("Yale", now), line("Yale", after_grades(school.spring))])
    expect ann.client.get("/copies/2").json_at("replaces") == "[1]"

    _ = grade(history, ann, school.rome, "F")
    mail_all()
    expect ann.client.get("/copies/3").text_at("contents.entries.0.grade") == "F"
    expect ann.client.get("/copies/3").json_at("replaces") == "[2]"
    expect replacements() == []
  })
}

test "a degree is followed up each time that it's awarded again" {
  with_one_course(school => {
    (ann, degree) = (school.ann, school.degree)
    _ = campus.award(ann, degree)
    _ = order_and_mail(ann, [line("Yale", now, "degree_verification")])
    _ = campus.correct_degree(ann, degree, "Bachelor of Arts", none)
    _ = accept_offers(school.clerk.client, 1)
    mail_all()
    expect ann.client.get("/copies/2").json_at("contents.entries") == "[]"

    _ = campus.award(ann, degree)
    expect replacements() == ["Yale copies [2] corrections [] made 2"]
    revoked = campus.correct_degree(ann, degree, "Bachelor of Arts", none)
    expect replacements() == ["Yale copies [1] corrections [2] made 3"]
    for _ in 0..2 {
      expect campus.award(ann, degree).status() == 204
      expect offers_of(revoked) == ["Yale 1 withdrawn"]
      expect replacements() == ["Yale copies [2] corrections [] made 4"]
    }
  })
}

test "any earlier grade calls for a follow-up, and posting the same one twice makes no second" {
  with_an_a_at_yale(school => {
    (ann, history) = (school.ann, school.history.client)
    _ = correct_grade(history, ann, school.rome, "B")
    expect offers_of(correct_grade(history, ann, school.rome, none)) == []
    _ = accept_offers(ann.client, 1)
    mail_all()

    _ = grade(history, ann, school.rome, "I")
    expect replacements() == ["Yale copies [2] corrections [] made 3"]
    expect campus.decline_offers(school.clerk.client, 1, offers_made: 3).status() == 204
    expect grade(history, ann, school.rome, "I").status() == 204
    expect replacements() == []
  })
}

test "a follow-up is only withdrawn by taking back its own grade" {
  with_campus(school => {
    (ann, courses) = (school.ann, [school.algebra, school.rome])
    for course in courses { _ = grade(registrar(), ann, course, "A") }
    _ = order_and_mail(ann, [line("Yale", now)])
    for course in courses { _ = correct_grade(registrar(), ann, course, none) }

    // The second copy doesn't even list Rome.
    _ = registrar().delete("/courses/{school.rome}/students/{ann.id}")
    _ = order_and_mail(ann, [line("Yale", now)])
    campus.enroll(ann, school.rome)
    for course in courses { _ = grade(registrar(), ann, course, "F") }
    expect replacements() == ["Yale copies [2] corrections [] made 4"]

    _ = correct_grade(registrar(), ann, school.algebra, none)
    _ = correct_grade(registrar(), ann, school.rome, "D")
    expect replacements() == ["Yale copies [2] corrections [] made 5"]
    _ = correct_grade(registrar(), ann, school.rome, none)
    expect replacements() == []
  })
}

test "a latest copy that shows an older grade has its correction's offer, and no follow-up" {
  with_one_course(school => {
    (ann, history) = (school.ann, school.history.client)
    _ = grade(history, ann, school.rome, "A")
    _ = order_and_mail(ann, [line("Yale", now), line("Yale", now)])
    _ = correct_grade(history, ann, school.rome, none)
    _ = grade(history, ann, school.rome, "F")
    expect replacements() == ["Yale copies [1, 2] corrections [1] made 4"]
  })
}

// ## Offers that are made again

test "a declined offer is made again by the next correction of its grade" {
  with_an_a_at_yale(school => {
    (ann, history) = (school.ann, school.history.client)
    first = correct_grade(history, ann, school.rome, "A-")
    expect decline_offers(school.clerk.client, 1, offers_made: 1).status() == 204
    second = correct_grade(history, ann, school.rome, "F")
    expect replacements() == ["Yale copies [1] corrections [1] made 2"]
    expect offers_of(first) == ["Yale 1 open"] and offers_of(second) == []

    expect accept_offers(ann.client, 1).status() == 201
    expect ann.client.get("/copies/2").text_at("contents.entries.0.grade") == "F"
    expect ann.client.get("/copies/2").json_at("replaces") == "[1]"
  })
}

test "a declined offer stays declined when its copy's grade is put back" {
  with_an_a_at_yale(school => {
    (ann, history) = (school.ann, school.history.client)
    first = correct_grade(history, ann, school.rome, "A-")
    _ = decline_offers(school.clerk.client, 1, offers_made: 1)
    _ = correct_grade(history, ann, school.rome, "A")
    expect offers_of(first) == ["Yale 1 declined"] and replacements() == []
  })
}

test "declining covers a grade only as it stood when the list was read" {
  with_an_a_at_yale(school => {
    (ann, history, clerk) = (school.ann, school.history.client, school.clerk.client)
    _ = correct_grade(history, ann, school.rome, "A-")
    expect clerk.get("/replacements").int_at("items.0.offers_made") == 1
    _ = correct_grade(history, ann, school.rome, none)
    expect campus.is_conflict(decline_offers(clerk, 1, offers_made: 1), "offers_changed")
    expect decline_offers(clerk, 1, offers_made: 2).status() == 204

    _ = grade(history, ann, school.rome, "F")
    expect replacements() == ["Yale copies [1] corrections [1] made 3"]
    expect decline_offers(clerk, 1, offers_made: 3).status() == 204

    expect grade(history, ann, school.rome, "F").status() == 204
    expect campus.put_title(registrar(), school.rome, "Rome").status() == 204
    campus.enroll(ann, school.algebra)
    expect grade(school.math.client, ann, school.algebra, "B").status() == 204
    expect replacements() == []
  })
}

test "a declined offer is made again when its degree is revoked, or awarded anew" {
  with_an_a_at_yale(school => {
    (ann, degree, clerk) = (school.ann, school.degree, school.clerk.client)
    _ = campus.award(ann, degree)
    _ = order_and_mail(ann, [line("Duke", now, "degree_verification")])
    _ = campus.correct_degree(ann, degree, "BS", "2027-03-01")
    expect decline_offers(clerk, 2, offers_made: 1).status() == 204
    _ = campus.correct_degree(ann, degree, "BS", none)
    expect replacements() == ["Duke copies [2] corrections [1] made 2"]
    expect campus.to_order() == `["degree_verification"]`

    _ = decline_offers(clerk, 2, offers_made: 2)
    _ = campus.award(ann, degree)
    expect replacements() == ["Duke copies [2] corrections [1] made 3"]
  })
}

test "a declined follow-up is made again, in time for the copy that the same request releases" {
  with_an_a_at_yale(school => {
    (ann, history) = (school.ann, school.history.client)
    _ = correct_grade(history, ann, school.rome, none)
    _ = order_and_mail(ann, [line("Yale", now), line("Yale", after_grades(school.spring))])
    _ = grade(history, ann, school.rome, "I")
    expect decline_offers(school.clerk.client, 1, offers_made: 2).status() == 204

    _ = correct_grade(history, ann, school.rome, "F")
    expect replacements() == ["Yale copies [2] corrections [] made 3"]
    expect ann.client.get("/copies/3").json_at("replaces") == "[2]"
  })
}

test "a declined follow-up is made again only while its course has a grade" {
  with_an_a_at_yale(school => {
    (ann, history) = (school.ann, school.history.client)
    _ = correct_grade(history, ann, school.rome, none)
    _ = accept_offers(ann.client, 1)
    mail_all()
    expect ann.client.get("/copies/2").json_at("contents.entries.0.grade") == "null"
    _ = grade(history, ann, school.rome, "F")
    expect decline_offers(school.clerk.client, 1, offers_made: 2).status() == 204
    expect correct_grade(history, ann, school.rome, none).status() == 201 and replacements() == []

    _ = grade(history, ann, school.rome, "D")
    expect replacements() == ["Yale copies [2] corrections [] made 4"]
    expect campus.to_order() == `["transcript"]`
    _ = correct_grade(history, ann, school.rome, none)
    expect replacements() == []
  })
}
