import keys { KeyChecks }
import tasks
import server/scenarios { Reply }
import ./campus {
  accept_offers, after_grades, correct_grade, envelopes_made, grade, lift_hold, line, new_person,
  now, offers_of, order, order_and_mail, place_hold, registrar, with_campus,
}

with scenarios
with Keys, KeyChecks = campus.test_keys()

// Each of these tests runs many times, with its requests in another order, or with another fault.

// Sends the requests at once, and returns their replies in the order that they're given.
fn race_all(count: Int, send: concurrent fn(Int) -> Reply) -> List<Reply> {
  simulate(only: [], () => tasks.map_index(count, send))
}

fn race(first: concurrent fn() -> Reply, second: concurrent fn() -> Reply) -> List<Reply> {
  race_all(2, i => if i == 0 { first() } else { second() })
}

fn race_three(
  first: concurrent fn() -> Reply,
  second: concurrent fn() -> Reply,
  third: concurrent fn() -> Reply,
) -> List<Reply> {
  race_all(3, i => match i {
    0 => first()
    1 => second()
    else => third()
  })
}

fn statuses_of(replies: [Reply]) -> List<Int> { replies.map(reply => reply.status()) }

test "when the last two grades and the last hold race, the line goes out once" {
  with_campus(school => {
    ann = school.ann
    hold = place_hold(school.clerk, ann)
    _ = order(ann, [line("Yale", after_grades(school.spring))])
    replies = race_three(
      () => grade(school.math.client, ann, school.algebra, "A"),
      () => grade(school.history.client, ann, school.rome, "B"),
      () => lift_hold(school.clerk, ann, hold),
    )
    expect statuses_of(replies) == [204, 204, 204] and envelopes_made() == ["Yale: 1"]
  })
}

test "a copy that races a correction has the new grade, or is voided for one that has" {
  with_campus(school => {
    (ann, math) = (school.ann, school.math.client)
    _ = grade(math, ann, school.algebra, "C")
    replies = race(
      () => order(ann, [line("Yale", now)]),
      () => correct_grade(math, ann, school.algebra, "B"),
    )
    printed = ann.client.get("/copies/1").text_at("contents.entries.0.grade")
    statuses = campus.envelope_statuses()
    expect statuses.join(" ") == if printed == "B" { "to_mail" } else { "void to_mail" }
    expect ann.client.get("/copies/{statuses.size}").text_at("contents.entries.0.grade") == "B"
    expect offers_of(replies[1]) == []
  })
}

test "an envelope whose mailing races a correction is either void, or mailed and offered" {
  with_campus(school => {
    (ann, math) = (school.ann, school.math.client)
    _ = grade(math, ann, school.algebra, "F")
    _ = order(ann, [line("Yale", now)])
    replies = race(
      () => campus.mail_envelope(school.clerk.client, 1),
      () => correct_grade(math, ann, school.algebra, "A"),
    )
    if replies[0].status() == 204 {
      expect campus.envelope_statuses() == ["mailed"] and offers_of(replies[1]) == ["Yale 1 open"]
    } else {
      expect campus.is_conflict(replies[0], "void")
      expect campus.envelope_statuses() == ["void", "to_mail"] and offers_of(replies[1]) == []
    }
  })
}

test "when two clerks mail an envelope as a hold is placed, it's mailed once or voided" {
  with_campus(school => {
    _ = order(school.ann, [line("Yale", now)])
    replies = race_three(
      () => campus.mail_envelope(school.clerk.client, 1),
      () => campus.mail_envelope(registrar(), 1),
      () => registrar().post("/students/{school.ann.id}/holds", `{"reason":"Fine"}`),
    )
    shown = school.ann.client.get("/orders/1").text_at("lines.0.status")
    if campus.envelope_statuses() == ["void"] {
      expect statuses_of(replies) == [409, 409, 201] and shown == "waiting"
    } else {
      expect campus.envelope_statuses() == ["mailed"]
      expect statuses_of(replies).sorted() == [201, 204, 409] and shown == "released"
    }
  })
}

test "a line that races its cancellation is either sent or canceled" {
  with_campus(school => {
    ann = school.ann
    hold = place_hold(school.clerk, ann)
    path = campus.line_path(order(ann, [line("Yale", now)]), 0)
    replies = race(() => ann.client.delete(path), () => lift_hold(school.clerk, ann, hold))
    expect (statuses_of(replies) == [204, 204] and envelopes_made() == [])
      or (statuses_of(replies) == [409, 204] and envelopes_made() == ["Yale: 1"])
  })
}

test "an offer that's accepted twice at once sends one replacement" {
  with_campus(school => {
    (ann, math) = (school.ann, school.math.client)
    _ = grade(math, ann, school.algebra, "C")
    _ = order_and_mail(ann, [line("Yale", now)])
    _ = correct_grade(math, ann, school.algebra, "B")
    clients = [ann.client, school.clerk.client]
    replies = race_all(2, i => accept_offers(clients[i], 1))
    expect statuses_of(replies).sorted() == [201, 409]
      and envelopes_made() == ["Yale: 1", "Yale: 2"]
  })
}

test "students who order at once get numbers with no gap and no repeat" {
  with_campus(school => {
    students = [school.ann, new_person("Bo", "student"), new_person("Di", "student")]
    replies = race_all(3, i => order(students[i], [line("Yale", now), line("Yale", now)]))
    expect statuses_of(replies) == [201, 201, 201]
      and envelopes_made() == ["Yale: 1 2", "Yale: 3 4", "Yale: 5 6"]
  })
}

test "whatever fails, a retried order and a retried grade send each line once" {
  set_time_limit(5m)
  with_campus(school => {
    ann = campus.Person {
      id: school.ann.id,
      client: school.ann.client.with_header("idempotency-key", "first order"),
    }

    wanted = [line("Acme", now), line("Yale", after_grades(school.spring))]
    _ = grade(registrar(), ann, school.algebra, "A")
    simulate(() => {
      _ = order(ann, wanted)
      _ = grade(registrar(), ann, school.rome, "B")
    })

    expect order(ann, wanted).status() == 201
    expect grade(registrar(), ann, school.rome, "B").status() == 204
    expect envelopes_made() == ["Acme: 1", "Yale: 2"]
  })
}

test "a course that's added as the last grade comes in either holds the line or voids it" {
  with_campus(school => {
    (ann, math) = (school.ann, school.math.client)
    late = campus.new_course(school.spring, school.math, "LATE")
    _ = grade(school.history.client, ann, school.rome, "B")
    _ = order(ann, [line("Yale", after_grades(school.spring))])
    replies = race(
      () => grade(math, ann, school.algebra, "A"),
      () => registrar().put("/courses/{late}/students/{ann.id}", ""),
    )
    was_held = envelopes_made() == []
    expect was_held or campus.envelope_statuses() == ["void"]
    expect statuses_of(replies) == [204, 204] and grade(math, ann, late, "C").status() == 204
    number = if was_held { 1 } else { 2 }
    expect envelopes_made(since: number - 1) == ["Yale: {number}"]
    expect ann.client.get("/copies/{number}").int_at("contents.entries.size") == 3
  })
}

test "when two corrections race, the later one corrects what the earlier one left" {
  with_campus(school => {
    (ann, graders, letters) = (school.ann, [school.math.client, registrar()], ["A", "B"])
    _ = grade(registrar(), ann, school.algebra, "C")
    _ = order_and_mail(ann, [line("Yale", now)])
    replies = race_all(2, i => correct_grade(graders[i], ann, school.algebra, letters[i]))
    first = if replies[0].int_at("id") == 1 { 0 } else { 1 }
    expect offers_of(replies[first]) == ["Yale 1 open"] and offers_of(replies[1 - first]) == []
    expect registrar().get("/corrections/2").text_at("correction.old_entry.grade") == letters[first]
    expect ann.client.get("/students/{ann.id}").text_at("courses.0.grade") == letters[1 - first]
  })
}

test "a decline that races a correction never closes its offer" {
  with_campus(school => {
    ann = school.ann
    for course in [school.algebra, school.rome] { _ = grade(registrar(), ann, course, "A") }
    _ = order_and_mail(ann, [line("Yale", now)])
    seen = correct_grade(school.math.client, ann, school.algebra, "A+")
    replies = race(
      () => campus.decline_offers(school.clerk.client, 1, offers_made: 1),
      () => correct_grade(school.history.client, ann, school.rome, "F"),
    )
    expect offers_of(replies[1]) == ["Yale 1 open"]
    expect (replies[0].status() == 204 and offers_of(seen) == ["Yale 1 declined"])
      or (replies[0].status() == 409 and offers_of(seen) == ["Yale 1 open"])
  })
}

test "a decline that races another correction of the same grade never hides it" {
  campus.with_an_a_at_yale(school => {
    (ann, history) = (school.ann, school.history.client)
    _ = correct_grade(history, ann, school.rome, "A-")
    replies = race(
      () => campus.decline_offers(school.clerk.client, 1, offers_made: 1),
      () => correct_grade(history, ann, school.rome, "F"),
    )
    expect replies[0].status() == 204 or campus.is_conflict(replies[0], "offers_changed")
    expect campus.replacements() == ["Yale copies [1] corrections [1] made 2"]
  })
}

test "a replacement that races a grade has either the grade or a follow-up" {
  campus.with_an_a_at_yale(school => {
    (ann, history) = (school.ann, school.history.client)
    _ = correct_grade(history, ann, school.rome, none)
    replies = race(
      () => {
        accepted = accept_offers(ann.client, 1)
        _ = campus.mail_envelope(school.clerk.client, 2)
        accepted
      },
      () => grade(history, ann, school.rome, "F"),
    )
    campus.mail_all()
    second = ann.client.get("/copies/2")
    was_mailed_blank = second.text_at("envelope_status") == "mailed"
      and second.json_at("contents.entries.0.grade") == "null"
    expect statuses_of(replies) == [201, 204]
    expect campus.replacements().join("")
      == if was_mailed_blank { "Yale copies [2] corrections [] made 2" } else { "" }
  })
}

test "a blank replacement whose mailing races the grade is either void, or mailed and followed up" {
  campus.with_an_a_at_yale(school => {
    (ann, history) = (school.ann, school.history.client)
    _ = correct_grade(history, ann, school.rome, none)
    _ = accept_offers(ann.client, 1)
    replies = race(
      () => campus.mail_envelope(school.clerk.client, 2),
      () => grade(history, ann, school.rome, "F"),
    )
    listed = campus.replacements()
    expect (statuses_of(replies) == [204, 204]
        and listed == ["Yale copies [2] corrections [] made 2"])
      or (statuses_of(replies) == [409, 204]
        and listed == ["Yale copies [1] corrections [1] made 2"])
  })
}

test "an envelope that two clerks resend at once is resent once" {
  with_campus(school => {
    _ = order_and_mail(school.ann, [line("Yale", now)])
    clients = [school.clerk.client, registrar()]
    replies = race_all(2, i => campus.resend_envelope(clients[i], 1))
    expect statuses_of(replies).sorted() == [201, 409]
      and envelopes_made() == ["Yale: 1", "Yale: 2"]
  })
}

test "accepting that races a resend to another address comes first, or is refused" {
  campus.with_an_a_at_yale(school => {
    _ = correct_grade(school.history.client, school.ann, school.rome, "F")
    replies = race(
      () => accept_offers(school.ann.client, 1),
      () => campus.resend_envelope(school.clerk.client, 1, ("Duke", "2 Elm St")),
    )
    was_refused = campus.is_conflict(replies[0], "address_corrected")
    expect envelopes_made(since: 1).join(", ")
      == if was_refused { "Duke: 2" } else { "Yale: 2, Duke: 3" }
    expect campus.resent_to() == [(1, 2)]
  })
}

test "whatever fails, a retried correction voids an envelope once, and its line is mailed once" {
  set_time_limit(5m)
  with_campus(school => {
    (ann, clerk) = (school.ann, school.clerk.client.with_header("idempotency-key", "mailing"))
    math = school.math.client.with_header("idempotency-key", "correction")
    _ = grade(registrar(), ann, school.algebra, "F")
    _ = order(ann, [line("Yale", now)])
    simulate(() => {
      if correct_grade(math, ann, school.algebra, "A").end is :status(201) {
        _ = campus.mail_envelope(clerk, 2)
      }
    })

    expect correct_grade(math, ann, school.algebra, "A").status() == 201
    expect campus.mail_envelope(clerk, 2).status() == 204
    expect campus.envelope_statuses() == ["void", "mailed"]
      and envelopes_made() == ["Yale: 1", "Yale: 2"]
  })
}

test "a correction that races a title's fix is saved, and finds every copy" {
  with_campus(school => {
    (ann, math) = (school.ann, school.math.client)
    _ = grade(math, ann, school.algebra, "C")
    _ = order_and_mail(ann, [line("Yale", now)])
    _ = order(ann, [line("Duke", now)])
    replies = race(
      () => correct_grade(math, ann, school.algebra, "B"),
      () => campus.put_title(registrar(), school.algebra, "Algebra"),
    )
    expect statuses_of(replies) == [201, 204]
    expect offers_of(replies[0]) == ["Yale 1 open"]
    expect campus.envelope_statuses() == ["mailed", "void", "to_mail"]
  })
}

test "a title's fix that races mailing and an order stops neither, and the next copy has it" {
  with_campus(school => {
    ann = school.ann
    _ = order(ann, [line("Yale", now)])
    replies = race_three(
      () => campus.mail_envelope(school.clerk.client, 1),
      () => order(ann, [line("Duke", now)]),
      () => {
        fixed = campus.put_title(registrar(), school.algebra, "Algebra")
        number = order(ann, [line("Brown", now)]).int_at("lines.0.copy_number")
        expect ann.client.get("/copies/{number}").text_at("contents.entries.0.title") == "Algebra"
        fixed
      },
    )
    expect statuses_of(replies) == [204, 201, 204] and campus.replacements() == []
    expect campus.envelope_statuses() == ["mailed", "to_mail", "to_mail"]
  })
}
