import keys { KeyChecks }
import server/scenarios
import ./campus {
  accept_offers, after_degree, after_grades, correct_grade, envelope_statuses, envelopes_made,
  grade, is_conflict, lift_hold, line, mail_envelope, now, offers_of, order, order_and_mail,
  place_hold, registrar, replacements, with_an_a_at_yale, with_one_course,
}

with scenarios
with Keys, KeyChecks = campus.test_keys()

fn issued(number: Int) -> scenarios.Reply { registrar().get("/copies/{number}") }

// ## A line would have to wait

test "a hold voids an envelope, and its line goes out again with whatever else is ready" {
  with_one_course(school => {
    (ann, clerk) = (school.ann, school.clerk)
    _ = order(ann, [line("Yale", now), line("Yale", after_degree(school.degree))])
    hold = place_hold(clerk, ann)
    expect is_conflict(mail_envelope(clerk.client, 1), "void")
    shown = ann.client.get("/orders/1")
    expect shown.text_at("lines.0.status") == "waiting"
    expect shown.text_at("lines.0.waiting_for.0.type") == "hold"
    expect shown.json_at("lines.0.copy_number") == "null"

    _ = campus.award(ann, school.degree)
    expect envelope_statuses() == ["void"]
    _ = lift_hold(clerk, ann, hold)
    expect envelopes_made() == ["Yale: 1", "Yale: 2 3"]
    for number in [2, 3] {
      expect issued(number).text_at("contents.entries.1.title") == "Bachelor of Arts"
    }

    expect ann.client.get("/orders").int_at("items.size") == 1
    expect ann.client.get("/orders/1").int_at("lines.size") == 2
    expect ann.client.get("/orders/1").int_at("lines.0.copy_number") == 2
  })
}

test "a new course voids only the envelope that waited for its term" {
  with_one_course(school => {
    (ann, history) = (school.ann, school.history.client)
    _ = order(ann, [line("Duke", now), line("Yale", after_grades(school.spring))])
    _ = grade(history, ann, school.rome, "A")
    expect envelope_statuses() == ["to_mail", "to_mail"]
    late = campus.new_course(school.spring, school.history, "SPARTA")
    campus.enroll(ann, late)
    expect envelope_statuses() == ["to_mail", "void"]
    expect ann.client.get("/orders/1").text_at("lines.1.waiting_for.0.code") == "SPARTA"

    _ = grade(history, ann, late, "B")
    expect envelopes_made(since: 2) == ["Yale: 3"]
    for at, letter in ["A", "B"] {
      expect issued(3).text_at("contents.entries.{at}.grade") == letter
    }

    expect mail_envelope(school.clerk.client, 1).status() == 204 and replacements() == []
  })
}

test "a grade that's no longer final voids a copy that waited for it, but doesn't show it" {
  with_one_course(school => {
    (ann, history) = (school.ann, school.history.client)
    _ = grade(history, ann, school.rome, "A")
    _ = order(ann, [
      line("Yale", after_grades(school.spring), "degree_verification"),
      line("Yale", now, "degree_verification"),
    ])
    _ = correct_grade(history, ann, school.rome, "B")
    expect envelope_statuses() == ["to_mail"]
    _ = correct_grade(history, ann, school.rome, "I")
    expect envelope_statuses() == ["void", "to_mail"] and envelopes_made(since: 1) == ["Yale: 3"]
    expect ann.client.get("/orders/1").int_at("lines.1.copy_number") == 3
  })
}

// ## An entry is corrected

test "a correction voids what's in the mail room, and offers to replace what was mailed" {
  with_one_course(school => {
    (ann, history, clerk) = (school.ann, school.history.client, school.clerk.client)
    _ = grade(history, ann, school.rome, "F")
    _ = order(ann, [line("Yale", now), line("Yale", now, "degree_verification"), line("Duke", now)])
    _ = mail_envelope(clerk, 2)
    corrected = correct_grade(history, ann, school.rome, "A")
    expect is_conflict(mail_envelope(clerk, 1), "void")
    expect issued(1).text_at("contents.entries.0.grade") == "F"
    expect issued(1).text_at("envelope_status") == "void"

    to_mail = clerk.get("/envelopes?status=to_mail")
    expect to_mail.int_at("items.size") == 1 and to_mail.int_at("items.0.number") == 3
    expect envelopes_made() == ["Yale: 1 2", "Duke: 3", "Yale: 4 5"]
    expect issued(4).text_at("contents.entries.0.grade") == "A"
    expect issued(4).json_at("replaces") == "[]"
    expect offers_of(corrected) == ["Duke 3 open"]
    expect replacements() == ["Duke copies [3] corrections [1] made 1"]
  })
}

test "a replacement that's corrected in the mail room is issued again" {
  with_an_a_at_yale(school => {
    (ann, history, clerk) = (school.ann, school.history.client, school.clerk.client)
    first = correct_grade(history, ann, school.rome, "B")
    _ = accept_offers(ann.client, 1)
    expect issued(2).json_at("replaces") == "[1]"
    expect replacements() == ["Yale copies [1] corrections [1] made 1"]
      and campus.to_order() == "[]"
    expect is_conflict(accept_offers(ann.client, 1), "already_ordered")
    listed = clerk.get("/replacements").body

    expect offers_of(correct_grade(history, ann, school.rome, "C")) == []
    expect envelope_statuses() == ["mailed", "void", "to_mail"]
    expect issued(3).text_at("contents.entries.0.grade") == "C"
    expect issued(3).json_at("replaces") == "[1]"
    expect clerk.get("/replacements").body == listed.replace(`"offers_made":1`, `"offers_made":2`)
    _ = mail_envelope(clerk, 3)
    expect offers_of(first) == ["Yale 1 replaced"] and replacements() == []
  })
}

// Copies are read ten at a time, and this envelope spans three of those reads.
test "a correction voids a large envelope once" {
  with_one_course(school => {
    _ = grade(registrar(), school.ann, school.rome, "F")
    _ = order(school.ann, List.filled(21, line("Yale", now)) + [line("Duke", now)])
    expect correct_grade(registrar(), school.ann, school.rome, "A").status() == 201
    expect envelope_statuses() == ["void", "void", "to_mail", "to_mail"]
    expect envelopes_made(since: 3) == ["Duke: 44"]
  })
}

// ## A grade or a degree is posted again

test "a grade voids a blank copy only if its recipient was mailed one before" {
  with_an_a_at_yale(school => {
    (ann, history) = (school.ann, school.history.client)
    _ = correct_grade(history, ann, school.rome, none)
    _ = accept_offers(ann.client, 1)
    campus.mail_all()
    for to in ["Yale", "Duke"] { _ = order(ann, [line(to, now)]) }

    _ = grade(history, ann, school.rome, "F")
    expect envelope_statuses() == ["mailed", "mailed", "void", "to_mail", "to_mail"]
    expect issued(5).text_at("contents.entries.0.grade") == "F"
    expect issued(5).json_at("replaces") == "[2]"
    expect replacements() == ["Yale copies [2] corrections [] made 2"] and campus.to_order() == "[]"
    _ = mail_envelope(school.clerk.client, 5)
    expect replacements() == []
  })
}

test "an award voids a copy that's older than the mailed one, but repeating it voids nothing" {
  with_one_course(school => {
    (ann, degree) = (school.ann, school.degree)
    for document in ["transcript", "degree_verification"] {
      _ = order(ann, [line("Yale", now, document)])
    }

    _ = campus.award(ann, degree)
    _ = order(ann, [line("Yale", now)])
    _ = mail_envelope(school.clerk.client, 3)
    expect campus.award(ann, degree).status() == 204
    _ = campus.correct_degree(ann, degree, "Bachelor of Arts", none)
    expect envelope_statuses() == ["to_mail", "to_mail", "mailed"]

    _ = campus.award(ann, degree)
    expect envelope_statuses() == ["void", "to_mail", "mailed", "to_mail"]
    expect replacements() == []
  })
}
