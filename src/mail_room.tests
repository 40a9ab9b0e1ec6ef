import keys { KeyChecks }
import server/scenarios
import ./campus {
  after_grades, grade, is_conflict, line, mail_envelope, now, order, with_one_course,
}

with scenarios
with Keys, KeyChecks = campus.test_keys()

test "only the office mails an envelope, and only once" {
  with_one_course(school => {
    (ann, clerk) = (school.ann, school.clerk.client)
    _ = order(ann, [line("Yale", now)])
    made = clerk.get("/envelopes")
    expect made.text_at("items.0.status") == "to_mail"
      and made.json_at("items.0.mailed_at") == "null"
    expect ann.client.get("/copies/1").text_at("envelope_status") == "to_mail"
    for person in [ann, school.history] { expect mail_envelope(person.client, 1).status() == 403 }

    scenarios.move_clock(scenarios.day)
    expect mail_envelope(clerk, 1).status() == 204
    mailed = clerk.get("/envelopes")
    expect mailed.text_at("items.0.status") == "mailed"
    expect mailed.text_at("items.0.mailed_at").starts_with("2027-03-02")
    expect mailed.text_at("items.0.sent_at") == made.text_at("items.0.sent_at")
    expect ann.client.get("/copies/1").text_at("envelope_status") == "mailed"

    expect is_conflict(mail_envelope(clerk, 1), "already_mailed")
    expect mail_envelope(clerk, 2).status() == 404
  })
}

test "envelopes are listed by their status" {
  with_one_course(school => {
    clerk = school.clerk.client
    _ = order(school.ann, [line("Yale", now), line("Duke", now)])
    _ = mail_envelope(clerk, 2)
    for (status, number) in [("to_mail", 1), ("mailed", 2)] {
      listed = clerk.get("/envelopes?status={status}")
      expect listed.int_at("items.size") == 1 and listed.int_at("items.0.number") == number
    }

    expect clerk.get("/envelopes?status=void").int_at("items.size") == 0
    expect clerk.get("/envelopes?status=lost").status() == 400
  })
}

test "a line in the mail room can't be canceled, and its deadline is listed until it's mailed" {
  with_one_course(school => {
    (ann, clerk) = (school.ann, school.clerk.client)
    placed = order(ann, [line("Yale", after_grades(school.spring), deadline: "2027-03-04")])
    _ = grade(school.history.client, ann, school.rome, "A")
    shown = ann.client.get("/orders/1")
    expect shown.text_at("lines.0.status") == "released"
    expect shown.json_at("lines.0.waiting_for") == `[{"type":"mailing","envelope_number":1}]`
    listed = clerk.get("/deadlines")
    expect listed.text_at("items.0.threat") == "near"
    expect listed.json_at("items.0.line") == shown.json_at("lines.0")
    for client in [ann.client, clerk] {
      expect is_conflict(client.delete(campus.line_path(placed, 0)), "already_released")
    }

    expect mail_envelope(clerk, 1).status() == 204
    expect ann.client.get("/orders/1").json_at("lines.0.waiting_for") == "[]"
    expect clerk.get("/deadlines").int_at("items.size") == 0
  })
}
