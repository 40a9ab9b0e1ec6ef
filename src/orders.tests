import keys { KeyChecks }
import server/scenarios
import ./campus {
  after_degree, after_grades, grade, line, new_person, now, order, place_hold, with_campus,
}

with scenarios
with Keys, KeyChecks = campus.test_keys()

test "each line of an order says what it's waiting for" {
  with_campus(school => {
    ann = school.ann
    _ = grade(school.math.client, ann, school.algebra, "A")
    _ = place_hold(school.clerk, ann)
    placed = order(ann, [
      line("Yale", now),
      line("YALE", after_grades(school.spring), deadline: "2027-06-01"),
      line("Acme", after_degree(school.degree)),
    ])
    expect placed.status() == 201
    expect placed.int_at("lines.0.waiting_for.size") == 1
    expect placed.text_at("lines.0.waiting_for.0.reason") == "Library fine"
    expect placed.json_at("lines.1.recipient") == placed.json_at("lines.0.recipient")
    expect placed.text_at("lines.1.deadline") == "2027-06-01"
    expect placed.int_at("lines.1.waiting_for.size") == 2
    expect placed.text_at("lines.1.waiting_for.1.department") == "History"
    expect placed.text_at("lines.2.waiting_for.1.type") == "not_awarded"
    expect ann.client.get("/orders/{placed.int_at("id")}").body == placed.body
  })
}

test "an order with one bad line is refused whole" {
  with_campus(school => {
    bo = new_person("Bo", "student")
    for bad in [
      line("Yale", after_grades(99)),
      line("Yale", after_degree(school.degree)),
      line(" ", now),
      line("Yale", `{"when":"soon"}`),
      line("Yale", `{"when":"now","term_id":1}`),
    ] {
      expect order(bo, [line("Acme", now), bad]).status() == 400
    }

    expect order(bo, []).status() == 400
    expect bo.client.get("/orders").int_at("items.size") == 0
  })
}

test "only a student orders, and only they and the office see the order" {
  with_campus(school => {
    (bo, clerk) = (new_person("Bo", "student"), school.clerk)
    for person in [clerk, school.math] { expect order(person, [line("Yale", now)]).status() == 403 }
    id = order(school.ann, [line("Yale", now)]).int_at("id")
    expect bo.client.get("/orders/{id}").status() == 404
    expect bo.client.get("/orders?student_id={school.ann.id}").int_at("items.size") == 0
    expect clerk.client.get("/orders?student_id={bo.id}").int_at("items.size") == 0
    expect clerk.client.get("/orders?student_id={school.ann.id}").int_at("items.0.id") == id
  })
}

test "a student orders up to 300 lines a year" {
  set_time_limit(120s)
  with_campus(school => {
    one = line("Yale", after_grades(school.spring))
    expect order(school.ann, List.filled(51, one)).status() == 400
    for _ in 0..6 {
      expect order(school.ann, List.filled(50, one)).status() == 201
    }

    expect order(school.ann, [one]).status() == 409
    scenarios.kill()
    scenarios.wait(scenarios.day * 367)
    scenarios.start([])
    expect order(school.ann, [one]).status() == 201
  })
}

test "a canceled line never goes out, and one that has gone can't be canceled" {
  with_campus(school => {
    (ann, degree) = (school.ann, after_degree(school.degree))
    placed = order(ann, [
      line("Acme", now),
      line("Yale", degree),
      line("Duke", degree),
      line("Bar", degree),
    ])
    expect ann.client.delete(campus.line_path(placed, 0)).status() == 409
    expect new_person("Bo", "student").client.delete(campus.line_path(placed, 3)).status() == 404
    for _ in 0..2 {
      expect ann.client.delete(campus.line_path(placed, 1)).status() == 204
    }

    expect school.clerk.client.delete(campus.line_path(placed, 2)).status() == 204
    _ = campus.award(ann, school.degree)
    expect campus.envelopes_made() == ["Acme: 1", "Bar: 2"]
    expect ann.client.get("/orders/{placed.int_at("id")}").text_at("lines.1.status") == "canceled"
  })
}

test "a deadline is any date that the database can hold" {
  with_campus(school => {
    for (day, status) in [
      ("0000-01-01", 400),
      ("0001-01-01", 201),
      ("9999-12-31", 201),
      ("2027-02-29", 400),
    ] {
      placed = order(school.ann, [line("Yale", after_degree(school.degree), deadline: day)])
      expect placed.status() == status
    }

    expect order(school.ann, [line("Ya\u{0}le", now)]).status() == 400
    expect school.clerk.client.get("/deadlines?limit=1").text_at("items.0.line.deadline")
      == "0001-01-01"
  })
}

// The most that JSON can spend on one character: `\u` and four digits for each half of it.
fn escaped(c: Char) -> Text {
  beyond = Int(c) - 0x10000
  halves: List<Int> = if beyond < 0 {
    [Int(c)]
  } else {
    [0xd800 + beyond / 0x400, 0xdc00 + beyond % 0x400]
  }

  halves.map(half => "\\u{half.hex(4)}").join("")
}

test "an order within the limits is taken, whatever its characters and however they're written" {
  set_time_limit(120s)
  (c, is_escaped) = (each('a', 'é', '吉', '𠮷'), each(false, true))
  written = if is_escaped { escaped(c) } else { "{c}" }
  with_campus(school => {
    longest = line("?", after_degree(school.degree), "degree_verification", "2027-06-01", "!")
      .replace("?", written.repeat(200))
      .replace("!", written.repeat(500))
    placed = order(school.ann, List.filled(50, longest))
    expect placed.status() == 201
    expect placed.text_at("lines.49.recipient.address") == "{c}".repeat(500)
  })
}

test "an order whose reply was too large to keep still isn't placed twice" {
  set_time_limit(120s)
  campus.with_an_a_at_yale(school => {
    for at in 0..100 {
      course = campus.new_course(school.spring, school.history, "C{at}", "x".repeat(200))
      campus.enroll(school.ann, course)
    }

    ann = campus.Person {
      id: school.ann.id,
      client: school.ann.client.with_header("idempotency-key", "large order"),
    }

    wanted = List.filled(50, line("Yale", after_grades(school.spring)))
    placed = order(ann, wanted)
    expect placed.status() == 201 and placed.body.size > 1 << 20
    expect campus.is_conflict(order(ann, wanted), "already_done")
    expect school.ann.client.get("/orders").int_at("items.size") == 2
  })
}

test "a Turkish name in capitals is the same recipient, but not without its accents" {
  with_campus(school => {
    names = ["Işık Üniversitesi", "IŞIK ÜNİVERSİTESİ", "Isik Universitesi"]
    _ = order(school.ann, names.map(name => line(name, now)))
    expect campus.envelopes_made() == ["Işık Üniversitesi: 1 2", "Isik Universitesi: 3"]
  })
}
