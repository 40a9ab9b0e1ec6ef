import keys { KeyChecks }
import server/scenarios
import ./campus { line, now, order, registrar, with_campus }

with scenarios
with Keys, KeyChecks = campus.test_keys()

test "text with nothing to read, or with an escape character, is refused" {
  text = each("\u{200b}", "\u{feff} ", "a\u{1b}b")
  with_campus(school => {
    expect order(school.ann, [line(text, now)]).status() == 400
    expect order(school.ann, [line("Yale", now, address: text)]).status() == 400
    account = json.object().put("name", text).put("role", "student").finish()
    expect registrar().post("/accounts", account).status() == 400
    expect campus.put_title(registrar(), school.rome, text).status() == 400
    hold = json.object().put("reason", text).finish()
    expect registrar().post("/students/{school.ann.id}/holds", hold).status() == 400
  })
}

test "tabs, line breaks and format characters may stand among letters" {
  with_campus(school => {
    (name, address) = ("a\u{200c}b", "1 Main St\tFlat 2\r\nNew Haven")
    placed = order(school.ann, [line(name, now, address: address)])
    expect placed.text_at("lines.0.recipient.name") == name
    expect placed.text_at("lines.0.recipient.address") == address
  })
}

// Counts the three kinds of text that may be this.
fn kinds_taking(text: Text) -> Int {
  [Name.of(text) is not none, ShortName.of(text) is not none, LongText.of(text) is not none].count(
    is_taken => is_taken
  )
}

test "each kind of text takes just the characters that it should, alone and among letters" {
  set_time_limit(120s)
  for code in 0..=0x10ffff {
    c = Char.of(u32(code)) else continue
    is_unseen = ["Zs", "Zl", "Zp", "Cc", "Cf"].has(unicode.category(c).label)
    is_forbidden = code is 0x00..=0x08 | 0x0e..=0x1f | 0x7f..=0x84 | 0x86..=0x9f
    for alone in ["{c}", " {c}\u{200b}"] {
      expect kinds_taking(alone) == if is_unseen { 0 } else { 3 }
    }

    expect kinds_taking("a{c}b") == if is_forbidden { 0 } else { 3 }
  }
}

// Each request is sound but for its `?`, and works once that's a word.
test "every name, title, code, address and reason is checked" {
  campus.with_an_a_at_yale(school => {
    (student, degree) = ("/students/{school.ann.id}", campus.new_degree(school.ann, "MA"))
    _ = campus.award(school.ann, school.degree)
    _ = campus.order_and_mail(school.ann, [line("Duke", now)])
    (seat, awarded) = ("/courses/{school.rome}{student}", "{student}/degrees/{school.degree}")
    requests: List<(Str, Text, Text)> = [
      ("POST", "/accounts", `{"name":"?","role":"clerk"}`),
      ("POST", "/terms", `{"name":"?","grades_due_on":"2027-12-20"}`),
      ("POST", "/courses", campus.course_json(school.spring, school.math.id, "?", "Logic")),
      ("POST", "/courses", campus.course_json(school.spring, school.math.id, "LOGIC", "?")),
      ("PUT", "/courses/{school.rome}/title", `{"title":"?"}`),
      ("POST", "{seat}/corrections", `{"grade":"B","reason":"?"}`),
      ("POST", "{student}/degrees", `{"title":"?","expected_on":"2027-06-10"}`),
      ("PUT", "{student}/degrees/{degree}", `{"title":"?","expected_on":"2027-06-10"}`),
      ("POST", "{awarded}/corrections", `{"title":"?","awarded_on":"2027-03-01","reason":"x"}`),
      ("POST", "{awarded}/corrections", `{"title":"BS","awarded_on":"2027-03-01","reason":"?"}`),
      ("POST", "{student}/holds", `{"reason":"?"}`),
      ("POST", "/orders", "\{\"lines\":[{line("?", now)}]}"),
      ("POST", "/orders", "\{\"lines\":[{line("Yale", now, address: "?")}]}"),
      ("POST", "/envelopes/1/resend", `{"recipient":{"name":"?","address":"2 Elm St"}}`),
      ("POST", "/envelopes/2/resend", `{"recipient":{"name":"Duke","address":"?"}}`),
    ]
    for (method, path, body) in requests {
      caller = if path == "/orders" { school.ann.client } else { registrar() }
      for text in [`\u200b`, `a\u001bb`, "word"] {
        sent = body.replace("?", text)
        reply = if method == "PUT" { caller.put(path, sent) } else { caller.post(path, sent) }
        expect if text == "word" { reply.status() is 201 | 204 } else { reply.status() == 400 }
      }
    }
  })
}
