import keys { KeyChecks }
import server/scenarios
import ./campus {
  Campus, accept_offers, correct_grade, decline_offers, envelopes_made, grade, is_conflict,
  lift_hold, line, mail_all, new_person, now, offers_of, order, order_and_mail, place_hold,
  registrar, resend_envelope, resent_to, with_an_a_at_yale, with_campus,
}

with scenarios
with Keys, KeyChecks = campus.test_keys()

// Yale, which is recipient 1, gets two transcripts and a verification. Duke gets a transcript.
fn send_copies(school: Campus) {
  _ = grade(school.math.client, school.ann, school.algebra, "C")
  _ = campus.award(school.ann, school.degree)
  _ = order_and_mail(school.ann, [
    line("Yale", now),
    line("Yale", now),
    line("Yale", now, "degree_verification"),
    line("Duke", now),
  ])
}

test "a recipient gets one envelope for all of its outdated documents" {
  with_campus(school => {
    send_copies(school)
    expect registrar().get("/replacements").int_at("items.size") == 0
    _ = correct_grade(school.math.client, school.ann, school.algebra, "B")
    _ = campus.correct_degree(school.ann, school.degree, "BSc", "2027-03-01")
    listed = registrar().get("/replacements")
    expect listed.int_at("items.size") == 2 and listed.text_at("items.0.recipient_name") == "Yale"
    expect listed.json_at("items.0.outdated_copies") == "[1,2,3]"
    expect listed.json_at("items.0.corrections") == "[1,2]"

    expect accept_offers(school.ann.client, 1).status() == 201
    mail_all()
    expect envelopes_made(since: 2) == ["Yale: 5 6"]
    expect registrar().get("/copies/5").json_at("replaces") == "[3]"
    expect registrar().get("/copies/6").json_at("replaces") == "[1,2]"
    expect registrar().get("/copies/6").text_at("contents.entries.0.grade") == "B"
    expect registrar().get("/copies/1").text_at("contents.entries.0.grade") == "C"
    expect registrar().get("/replacements").text_at("items.0.recipient_name") == "Duke"
    expect accept_offers(school.ann.client, 1).text_at("code") == "no_offer"
  })
}

test "a replacement waits for a hold, and is ordered only once" {
  with_campus(school => {
    send_copies(school)
    _ = correct_grade(school.math.client, school.ann, school.algebra, "B")
    hold = place_hold(school.clerk, school.ann)
    accepted = accept_offers(registrar(), 1)
    expect accepted.text_at("lines.0.waiting_for.0.type") == "hold"
    expect accept_offers(registrar(), 1).text_at("code") == "already_ordered"
    expect registrar().get("/replacements").json_at("items.0.to_order") == "[]"

    // Canceling the line leaves the offer open.
    _ = school.clerk.client.delete(campus.line_path(accepted, 0))
    expect registrar().get("/replacements").json_at("items.0.to_order") == `["transcript"]`
    expect accept_offers(registrar(), 1).status() == 201
    expect envelopes_made(since: 2) == []
    _ = lift_hold(school.clerk, school.ann, hold)
    expect envelopes_made(since: 2) == ["Yale: 5"]
  })
}

test "only the office declines, and another student sees nothing" {
  with_campus(school => {
    send_copies(school)
    corrected = correct_grade(school.math.client, school.ann, school.algebra, "D")
    bo = new_person("Bo", "student")
    expect bo.client.get("/replacements").int_at("items.size") == 0
    expect registrar().get("/replacements?student_id={bo.id}").int_at("items.size") == 0
    expect accept_offers(bo.client, 1).status() == 404
    expect decline_offers(school.ann.client, 1, offers_made: 2).status() == 403
    expect decline_offers(school.clerk.client, 1, offers_made: 2).status() == 204
    expect decline_offers(school.clerk.client, 1, offers_made: 2).status() == 409
    expect offers_of(corrected) == ["Yale 1 declined", "Yale 2 declined", "Duke 4 open"]
  })
}

test "declining closes nothing if an offer was made after the list was read" {
  with_campus(school => {
    (ann, clerk) = (school.ann, school.clerk.client)
    _ = grade(registrar(), ann, school.algebra, "B")
    _ = grade(registrar(), ann, school.rome, "A")
    _ = order_and_mail(ann, [line("Yale", now)])
    _ = correct_grade(registrar(), ann, school.algebra, "B+")
    expect clerk.get("/replacements").int_at("items.0.offers_made") == 1
    lowered = correct_grade(registrar(), ann, school.rome, "F")

    refused = decline_offers(clerk, 1, offers_made: 1)
    expect offers_of(lowered) == ["Yale 1 open"]
    expect refused.status() == 409 and refused.text_at("code") == "offers_changed"
    expect decline_offers(clerk, 1, offers_made: 3).text_at("code") == "offers_changed"
    for body in ["", `{}`, `{"offers_made":null}`] {
      expect clerk.post("/replacements/1/decline", body).status() == 400
    }

    listed = clerk.get("/replacements")
    expect listed.json_at("items.0.outdated_copies") == "[1]"
    expect listed.json_at("items.0.corrections") == "[1,2]"
    expect listed.int_at("items.0.offers_made") == 2

    expect decline_offers(clerk, 1, offers_made: 2).status() == 204
    for offers_made in [1, 2] {
      again = decline_offers(clerk, 1, offers_made)
      expect again.status() == 409 and again.text_at("code") == "no_offer"
    }
  })
}

test "only the office cancels a line that accepting ordered" {
  with_an_a_at_yale(school => {
    (ann, clerk) = (school.ann, school.clerk.client)
    _ = correct_grade(school.history.client, ann, school.rome, "F")
    hold = place_hold(school.clerk, ann)
    path = campus.line_path(accept_offers(ann.client, 1), 0)
    expect ann.client.delete(path).status() == 403
    expect new_person("Bo", "student").client.delete(path).status() == 404
    again = accept_offers(ann.client, 1)
    expect again.status() == 409 and again.text_at("code") == "already_ordered"

    expect clerk.delete(path).status() == 204
    expect clerk.get("/replacements").json_at("items.0.to_order") == `["transcript"]`
    expect ann.client.delete(path).status() == 403
    ordinary = campus.line_path(order(ann, [line("Yale", now)]), 0)
    expect ann.client.delete(ordinary).status() == 204

    by_office = campus.line_path(accept_offers(clerk, 1), 0)
    expect ann.client.delete(by_office).status() == 403
    _ = lift_hold(school.clerk, ann, hold)
    mail_all()
    expect envelopes_made() == ["Yale: 1", "Yale: 2"]
    expect ann.client.delete(by_office).status() == 403 and clerk.delete(by_office).status() == 409
  })
}

test "a recipient is listed until a replacement is mailed, and two copies can replace the same one" {
  with_an_a_at_yale(school => {
    (ann, clerk) = (school.ann, school.clerk.client)
    corrected = correct_grade(registrar(), ann, school.rome, "B")
    expect accept_offers(ann.client, 1).status() == 201
    expect offers_of(corrected) == ["Yale 1 open"] and campus.to_order() == "[]"
    expect is_conflict(accept_offers(ann.client, 1), "already_ordered")

    _ = order(ann, [line("Yale", now)])
    for number in [2, 3] {
      expect clerk.get("/copies/{number}").json_at("replaces") == "[1]"
    }

    _ = campus.mail_envelope(clerk, 3)
    expect offers_of(corrected) == ["Yale 1 replaced"] and campus.replacements() == []
    expect campus.mail_envelope(clerk, 2).status() == 204
  })
}

test "an older copy in the mail room replaces nothing" {
  campus.with_one_course(school => {
    (ann, history) = (school.ann, school.history.client)
    _ = order(ann, [line("Yale", now)])
    _ = grade(history, ann, school.rome, "A")
    _ = order(ann, [line("Yale", now)])
    _ = campus.mail_envelope(school.clerk.client, 2)
    _ = correct_grade(history, ann, school.rome, "F")
    expect campus.envelope_statuses() == ["to_mail", "mailed"]
    listed = registrar().get("/replacements")
    expect listed.json_at("items.0.outdated_copies") == "[2]"
    expect listed.json_at("items.0.to_order") == `["transcript"]`

    expect campus.mail_envelope(school.clerk.client, 1).status() == 204
    expect registrar().get("/replacements").body == listed.body
  })
}

test "a replacement in the mail room doesn't cover a copy that's outdated later" {
  with_campus(school => {
    ann = school.ann
    _ = grade(registrar(), ann, school.rome, "A")
    _ = order_and_mail(ann, [line("Yale", now)])
    _ = correct_grade(registrar(), ann, school.rome, "B")
    _ = accept_offers(ann.client, 1)
    _ = grade(registrar(), ann, school.algebra, "A")
    _ = order(ann, [line("Yale", now)])
    _ = campus.mail_envelope(registrar(), 3)
    lowered = correct_grade(registrar(), ann, school.algebra, "F")
    expect campus.to_order() == `["transcript"]`
    expect campus.mail_envelope(registrar(), 2).status() == 204
    expect offers_of(lowered) == ["Yale 3 open"]
  })
}

test "a replacement in the mail room covers only its own document" {
  with_an_a_at_yale(school => {
    ann = school.ann
    _ = campus.award(ann, school.degree)
    _ = order_and_mail(ann, [line("Yale", now), line("Yale", now, "degree_verification")])
    _ = campus.correct_degree(ann, school.degree, "BS", "2027-03-01")
    _ = order(ann, [line("Yale", now, "degree_verification")])
    expect campus.replacements() == ["Yale copies [2, 3] corrections [1] made 2"]
    expect campus.to_order() == `["transcript"]`

    accepted = accept_offers(ann.client, 1)
    expect accepted.int_at("lines.size") == 1 and accepted.int_at("lines.0.copy_number") == 5
    expect ann.client.get("/copies/5").json_at("replaces") == "[2]"
  })
}

test "a replacement doesn't take the deadline of the line that it replaces" {
  campus.with_one_course(school => {
    (ann, history) = (school.ann, school.history.client)
    _ = grade(history, ann, school.rome, "A")
    _ = order_and_mail(ann, [line("Yale", now, deadline: "2027-03-02")])
    _ = correct_grade(history, ann, school.rome, "B")
    _ = place_hold(school.clerk, ann)
    expect accept_offers(ann.client, 1).json_at("lines.0.deadline") == "null"
    expect registrar().get("/deadlines").int_at("items.size") == 0
    expect campus.replacements() == ["Yale copies [1] corrections [1] made 1"]
    expect campus.to_order() == "[]"
  })
}

// ## Corrected addresses

test "a replacement can't be accepted for a corrected address, until that's ordered for again" {
  with_an_a_at_yale(school => {
    (ann, clerk) = (school.ann, school.clerk.client)
    _ = resend_envelope(clerk, 1, ("Yale", "2 Elm St"))
    mail_all()
    expect is_conflict(accept_offers(clerk, 1), "no_offer")
    corrected = correct_grade(school.history.client, ann, school.rome, "F")
    expect offers_of(corrected) == ["Yale 1 open", "Yale 2 open"]
    for client in [ann.client, clerk] {
      expect is_conflict(accept_offers(client, 1), "address_corrected")
    }

    expect resent_to() == [(1, 2), (2, none)] and campus.to_order() == "[]"
    expect not clerk.get("/replacements").json_at("items.1").contains("resent_to")
    expect accept_offers(ann.client, 2).status() == 201

    _ = order(ann, [line("Yale", now, "degree_verification")])
    expect resent_to() == [(1, none), (2, none)] and campus.to_order() == `["transcript"]`
  })
}

test "a corrected address can be declined, and its earlier lines still go out" {
  with_an_a_at_yale(school => {
    (ann, clerk) = (school.ann, school.clerk.client)
    _ = correct_grade(school.history.client, ann, school.rome, "F")
    hold = place_hold(school.clerk, ann)
    _ = accept_offers(ann.client, 1)
    _ = resend_envelope(clerk, 1, ("Duke", "2 Elm St"))
    expect is_conflict(accept_offers(clerk, 1), "address_corrected")
    _ = lift_hold(school.clerk, ann, hold)
    expect envelopes_made(since: 1) == ["Yale: 2", "Duke: 3"] and resent_to() == [(1, 2)]
    expect decline_offers(clerk, 1, offers_made: 1).status() == 204 and resent_to() == []
  })
}

test "the latest resend says where an address went, even if it's canceled, and one can end that" {
  with_an_a_at_yale(school => {
    (ann, clerk) = (school.ann, school.clerk.client)
    _ = correct_grade(school.history.client, ann, school.rome, "F")
    _ = place_hold(school.clerk, ann)
    for (address, new_id) in [("2 Elm St", some(2)), ("3 Oak St", some(3)), ("1 MAIN ST", none)] {
      resent = resend_envelope(clerk, 1, ("Yale", address))
      expect clerk.delete(campus.line_path(resent, 0)).status() == 204
      expect resent_to() == [(1, new_id)]
    }
  })
}
