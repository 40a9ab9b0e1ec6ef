import keys { KeyChecks }
import server/scenarios
import ./campus {
  Campus, after_grades, correct_grade, grade, is_conflict, line, mail_all, mail_envelope, now,
  offers_of, order, order_and_mail, replacements, resend_envelope, with_an_a_at_yale,
  with_one_course,
}

with scenarios
with Keys, KeyChecks = campus.test_keys()

test "only the office mails an envelope, and only once" {
  with_one_course(school => {
    (ann, clerk) = (school.ann, school.clerk.client)
    _ = order(ann, [line("Yale", now)])
    made = clerk.get("/envelopes")
    expect made.text_at("items.0.status") == "to_mail"
      and made.json_at("items.0.mailed_at") == "null"
    expect ann.client.get("/copies/1").text_at("envelope_status") == "to_mail"
    for person in [ann, school.history] { expect mail_envelope(person.client, 1).status() == 403 }

    scenarios.move_clock(scenarios.day)
    expect mail_envelope(clerk, 1).status() == 204
    mailed = clerk.get("/envelopes")
    expect mailed.text_at("items.0.status") == "mailed"
    expect mailed.text_at("items.0.mailed_at").starts_with("2027-03-02")
    expect mailed.text_at("items.0.sent_at") == made.text_at("items.0.sent_at")
    expect ann.client.get("/copies/1").text_at("envelope_status") == "mailed"

    expect is_conflict(mail_envelope(clerk, 1), "already_mailed")
    expect mail_envelope(clerk, 2).status() == 404
  })
}

test "envelopes are listed by their status" {
  with_one_course(school => {
    clerk = school.clerk.client
    _ = order(school.ann, [line("Yale", now), line("Duke", now)])
    _ = mail_envelope(clerk, 2)
    for (status, number) in [("to_mail", 1), ("mailed", 2)] {
      listed = clerk.get("/envelopes?status={status}")
      expect listed.int_at("items.size") == 1 and listed.int_at("items.0.number") == number
    }

    expect clerk.get("/envelopes?status=void").int_at("items.size") == 0
    expect clerk.get("/envelopes?status=lost").status() == 400
  })
}

test "a line in the mail room can't be canceled, and its deadline is listed until it's mailed" {
  with_one_course(school => {
    (ann, clerk) = (school.ann, school.clerk.client)
    placed = order(ann, [line("Yale", after_grades(school.spring), deadline: "2027-03-04")])
    _ = grade(school.history.client, ann, school.rome, "A")
    shown = ann.client.get("/orders/1")
    expect shown.text_at("lines.0.status") == "released"
    expect shown.json_at("lines.0.waiting_for") == `[{"type":"mailing","envelope_number":1}]`
    listed = clerk.get("/deadlines")
    expect listed.text_at("items.0.threat") == "near"
    expect listed.json_at("items.0.line") == shown.json_at("lines.0")
    for client in [ann.client, clerk] {
      expect is_conflict(client.delete(campus.line_path(placed, 0)), "already_released")
    }

    expect mail_envelope(clerk, 1).status() == 204
    expect ann.client.get("/orders/1").json_at("lines.0.waiting_for") == "[]"
    expect clerk.get("/deadlines").int_at("items.size") == 0
  })
}

// ## Lost post

test "a lost envelope is resent once to a new address, and both recipients get offers" {
  with_one_course(school => {
    (ann, clerk) = (school.ann, school.clerk.client)
    moved: (Str, Str) = ("Yale", "2 Elm St")
    _ = grade(school.history.client, ann, school.rome, "A")
    _ = order(ann, [line("Yale", after_grades(school.spring), deadline: "2027-03-04")])
    expect is_conflict(resend_envelope(clerk, 1), "not_mailed")
    _ = mail_envelope(clerk, 1)
    hold = campus.place_hold(school.clerk, ann)

    resent = resend_envelope(clerk, 1, moved)
    expect resent.status() == 201 and resent.int_at("student_id") == ann.id
    expect resent.text_at("lines.0.waiting_for.0.type") == "hold"
    expect clerk.get("/deadlines").text_at("items.0.threat") == "near"
    expect ann.client.delete(campus.line_path(resent, 0)).status() == 403
    expect is_conflict(resend_envelope(clerk, 1), "already_resent")
    expect clerk.delete(campus.line_path(resent, 0)).status() == 204
    expect resend_envelope(clerk, 1, moved).status() == 201

    _ = campus.lift_hold(school.clerk, ann, hold)
    expect clerk.get("/envelopes").text_at("items.1.recipient_address") == "2 Elm St"
    expect mail_envelope(clerk, 2).status() == 204
    corrected = correct_grade(school.history.client, ann, school.rome, "B")
    expect offers_of(corrected) == ["Yale 1 open", "Yale 2 open"]
    expect replacements().size == 2
  })
}

test "resent lines are as they were ordered, and each waits for itself" {
  with_one_course(school => {
    (ann, clerk) = (school.ann, school.clerk.client)
    _ = campus.award(ann, school.degree)
    placed = order_and_mail(ann, [
      line("Yale", campus.after_degree(school.degree), "degree_verification", "2027-01-01"),
      line("Yale", now),
      line("Duke", now),
    ])
    _ = campus.correct_degree(ann, school.degree, "Bachelor of Arts", none)
    resent = resend_envelope(clerk, 1)
    expect resent.int_at("lines.size") == 2
    for at in 0..2 {
      for field in ["recipient", "document", "send", "deadline"] {
        expect resent.json_at("lines.{at}.{field}") == placed.json_at("lines.{at}.{field}")
      }
    }

    expect resent.text_at("lines.0.waiting_for.0.type") == "not_awarded"
    expect campus.envelopes_made(since: 2) == ["Yale: 4"]

    // One line isn't canceled, even once its envelope is void.
    expect clerk.delete(campus.line_path(resent, 0)).status() == 204
    _ = campus.place_hold(school.clerk, ann)
    expect is_conflict(resend_envelope(clerk, 1), "already_resent")
    expect is_conflict(resend_envelope(clerk, 3), "not_mailed")
  })
}

test "only the office resends, and only to a recipient that an order could have" {
  with_one_course(school => {
    clerk = school.clerk.client
    _ = order_and_mail(school.ann, [line("Yale", now)])
    for person in [school.ann, school.history] {
      expect resend_envelope(person.client, 1).status() == 403
    }

    expect resend_envelope(clerk, 2).status() == 404
    expect resend_envelope(clerk, 1, ("Yale", " ")).status() == 400
    expect clerk.post("/envelopes/1/resend", `{"recipient":{"name":"Yale"}}`).status() == 400
    expect resend_envelope(clerk, 1, ("YALE", "1 main st")).text_at("lines.0.recipient.name")
      == "Yale"
  })
}

test "voided lines don't count again toward the yearly limit, which never refuses resending" {
  set_time_limit(120s)
  with_one_course(school => {
    (ann, clerk) = (school.ann, school.clerk)
    _ = order(ann, List.filled(50, line("Yale", now)))
    hold = campus.place_hold(clerk, ann)
    _ = order(ann, List.filled(50, line("Yale", now)))
    _ = campus.lift_hold(clerk, ann, hold)
    later = line("Duke", after_grades(school.spring))
    for _ in 0..4 { expect order(ann, List.filled(50, later)).status() == 201 }
    expect is_conflict(order(ann, [later]), "too_many_lines")

    mail_all()
    expect resend_envelope(clerk.client, 2).int_at("lines.size") == 100
  })
}

// ## Lost replacements

// Corrects Yale's A, and mails the replacement in envelope 2. Returns the correction.
fn replace_the_a(school: Campus, with_letter: Str?) -> scenarios.Reply {
  corrected = correct_grade(school.history.client, school.ann, school.rome, with_letter)
  expect campus.accept_offers(school.ann.client, 1).status() == 201
  mail_all()
  corrected
}

test "a lost replacement's recipient is listed until another is mailed" {
  with_an_a_at_yale(school => {
    (ann, clerk) = (school.ann, school.clerk.client)
    lowered = replace_the_a(school, "F")
    _ = resend_envelope(clerk, 2, each(none, some(("YALE", "1 main st"))))
    expect clerk.get("/copies/3").json_at("replaces") == "[1]"
    expect replacements() == ["Yale copies [1] corrections [1] made 2"]
      and campus.to_order() == "[]"

    hold = campus.place_hold(school.clerk, ann)
    expect campus.envelope_statuses() == ["mailed", "mailed", "void"]
    expect replacements() == ["Yale copies [1] corrections [1] made 2"]
    _ = campus.lift_hold(school.clerk, ann, hold)
    expect clerk.get("/copies/4").json_at("replaces") == "[1]"
    expect mail_envelope(clerk, 4).status() == 204
    expect replacements() == [] and offers_of(lowered) == ["Yale 1 replaced"]
  })
}

test "a lost replacement's offer isn't made again once its copy is right again" {
  with_an_a_at_yale(school => {
    clerk = school.clerk.client
    lowered = replace_the_a(school, "F")
    _ = correct_grade(school.history.client, school.ann, school.rome, "A")
    _ = resend_envelope(clerk, 2)
    expect clerk.get("/copies/3").json_at("replaces") == "[2]"
    expect replacements() == ["Yale copies [2] corrections [2] made 2"]
    expect offers_of(lowered) == ["Yale 1 replaced"]
  })
}

test "resending a replacement to another recipient makes no offer again" {
  with_an_a_at_yale(school => {
    lowered = replace_the_a(school, "F")
    _ = resend_envelope(school.clerk.client, 2, ("Yale", "2 Elm St"))
    expect school.clerk.client.get("/copies/3").json_at("replaces") == "[]"
    expect replacements() == [] and offers_of(lowered) == ["Yale 1 replaced"]
  })
}

test "a lost replacement's follow-up is made again, unless its grade was taken back" {
  (is_taken_back, is_dropped) = each((false, false), (true, false), (true, true))
  with_an_a_at_yale(school => {
    (ann, history, clerk) = (school.ann, school.history.client, school.clerk.client)
    _ = replace_the_a(school, none)
    _ = grade(history, ann, school.rome, "F")
    _ = order_and_mail(ann, [line("Yale", now)])
    if is_taken_back { _ = correct_grade(history, ann, school.rome, none) }
    if is_dropped {
      expect campus.registrar().delete("/courses/{school.rome}/students/{ann.id}").status() == 204
    }

    _ = resend_envelope(clerk, 3)
    expect clerk.get("/copies/4").json_at("replaces") == if is_taken_back { "[3]" } else { "[2]" }
    expect clerk.get("/replacements").int_at("items.0.offers_made") == 3
  })
}

test "a lost copy is still its recipient's latest" {
  with_an_a_at_yale(school => {
    (ann, history, clerk) = (school.ann, school.history.client, school.clerk.client)
    _ = replace_the_a(school, none)
    _ = grade(history, ann, school.rome, "F")
    expect campus.accept_offers(ann.client, 1).status() == 201
    expect mail_envelope(clerk, 3).status() == 204
    _ = correct_grade(history, ann, school.rome, none)
    hold = campus.place_hold(school.clerk, ann)
    expect resend_envelope(clerk, 3).status() == 201
    expect grade(history, ann, school.rome, "F").status() == 204 and replacements() == []

    _ = campus.lift_hold(school.clerk, ann, hold)
    expect clerk.get("/copies/4").text_at("contents.entries.0.grade") == "F"
    expect clerk.get("/copies/4").json_at("replaces") == "[]"
  })
}

test "resending an outdated copy leaves its offer declined" {
  with_an_a_at_yale(school => {
    clerk = school.clerk.client
    lowered = correct_grade(school.history.client, school.ann, school.rome, "F")
    expect campus.decline_offers(clerk, 1, offers_made: 1).status() == 204
    _ = resend_envelope(clerk, 1)
    expect clerk.get("/copies/2").text_at("contents.entries.0.grade") == "F"
    expect clerk.get("/copies/2").json_at("replaces") == "[]"
    expect mail_envelope(clerk, 2).status() == 204
    expect replacements() == [] and offers_of(lowered) == ["Yale 1 declined"]
  })
}
