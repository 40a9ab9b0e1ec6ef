import keys { KeyChecks }
import server/scenarios
import ./campus {
  after_degree, after_grades, correct_grade, envelope_statuses, grade, is_conflict, lift_hold, line,
  mail, mail_envelope, now, order, place_hold, registrar, replacements, with_one_course,
}

with scenarios
with Keys, KeyChecks = campus.test_keys()

fn issued(number: Int) -> scenarios.Reply { registrar().get("/copies/{number}") }

// ## A line would have to wait

test "a hold voids an envelope, and its line goes out again with whatever else is ready" {
  with_one_course(school => {
    (ann, clerk) = (school.ann, school.clerk)
    _ = order(ann, [line("Yale", now), line("Yale", after_degree(school.degree))])
    hold = place_hold(clerk, ann)
    expect is_conflict(mail_envelope(clerk.client, 1), "void")
    shown = ann.client.get("/orders/1")
    expect shown.text_at("lines.0.status") == "waiting"
    expect shown.text_at("lines.0.waiting_for.0.type") == "hold"
    expect shown.json_at("lines.0.copy_number") == "null"

    _ = campus.award(ann, school.degree)
    expect envelope_statuses() == ["void"]
    _ = lift_hold(clerk, ann, hold)
    expect mail() == ["Yale: 1", "Yale: 2 3"]
    for number in [2, 3] {
      expect issued(number).text_at("contents.entries.1.title") == "Bachelor of Arts"
    }

    expect ann.client.get("/orders").int_at("items.size") == 1
    expect ann.client.get("/orders/1").int_at("lines.size") == 2
    expect ann.client.get("/orders/1").int_at("lines.0.copy_number") == 2
  })
}

test "a new course voids only the envelope that waited for its term" {
  with_one_course(school => {
    (ann, history) = (school.ann, school.history.client)
    _ = order(ann, [line("Duke", now), line("Yale", after_grades(school.spring))])
    _ = grade(history, ann, school.rome, "A")
    expect envelope_statuses() == ["to_mail", "to_mail"]
    late = campus.new_course(school.spring, school.history, "SPARTA")
    campus.enroll(ann, late)
    expect envelope_statuses() == ["to_mail", "void"]
    expect ann.client.get("/orders/1").text_at("lines.1.waiting_for.0.code") == "SPARTA"

    _ = grade(history, ann, late, "B")
    expect mail(since: 2) == ["Yale: 3"]
    for at, letter in ["A", "B"] {
      expect issued(3).text_at("contents.entries.{at}.grade") == letter
    }

    expect mail_envelope(school.clerk.client, 1).status() == 204 and replacements() == []
  })
}

test "a grade that's no longer final voids a copy that waited for it, but doesn't show it" {
  with_one_course(school => {
    (ann, history) = (school.ann, school.history.client)
    _ = grade(history, ann, school.rome, "A")
    _ = order(ann, [
      line("Yale", after_grades(school.spring), "degree_verification"),
      line("Yale", now, "degree_verification"),
    ])
    _ = correct_grade(history, ann, school.rome, "B")
    expect envelope_statuses() == ["to_mail"]
    _ = correct_grade(history, ann, school.rome, "I")
    expect envelope_statuses() == ["void", "to_mail"] and mail(since: 1) == ["Yale: 3"]
    expect ann.client.get("/orders/1").int_at("lines.1.copy_number") == 3
  })
}
