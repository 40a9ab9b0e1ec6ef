import keys { KeyChecks }
import server/scenarios
import ./campus { line, now, order, registrar, with_campus }

with scenarios
with Keys, KeyChecks = campus.test_keys()

test "text with nothing to read, or with an escape character, is refused" {
  text = each("\u{200b}", "\u{feff} ", "a\u{1b}b")
  with_campus(school => {
    expect order(school.ann, [line(text, now)]).status() == 400
    expect order(school.ann, [line("Yale", now, address: text)]).status() == 400
    account = json.object().put("name", text).put("role", "student").finish()
    expect registrar().post("/accounts", account).status() == 400
    expect campus.put_title(registrar(), school.rome, text).status() == 400
    hold = json.object().put("reason", text).finish()
    expect registrar().post("/students/{school.ann.id}/holds", hold).status() == 400
  })
}

test "tabs, line breaks and format characters may stand among letters" {
  with_campus(school => {
    (name, address) = ("a\u{200c}b", "1 Main St\tFlat 2\r\nNew Haven")
    placed = order(school.ann, [line(name, now, address: address)])
    expect placed.text_at("lines.0.recipient.name") == name
    expect placed.text_at("lines.0.recipient.address") == address
  })
}
