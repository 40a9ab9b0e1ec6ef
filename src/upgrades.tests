// Starts today's server on databases that earlier builds left.
import json
import keys { KeyChecks }
import sql { Sql }
import unicode
import server/db { Schema }
import server/scenarios
import server/test_db
import ./campus { Person, correct_grade, envelopes_made, grade, line, now, order, registrar }
import ./contents { Contents, Entry }
import ./database { Migrations }
import ./database/history
import ./database/tables
import ./main
import ./raw_sql { add_hold, algebra, correction, diploma, offer, refusal }

with scenarios
with Keys, KeyChecks = campus.test_keys()

// ## Earlier builds

// A step is found by its statement, so it can't be a rule, which doesn't show one.
fn position_of(wanted: db.Step) -> Int {
  Migrations.steps.find_where(step => step.statement() == wanted.statement())
    else panic("that isn't one of the migrations")
}

fn steps_before(next: db.Step) -> List<db.Step> { copy Migrations.steps[..position_of(next)] }
fn steps_through(last: db.Step) -> List<db.Step> { copy Migrations.steps[..position_of(last) + 1] }

const first_build = steps_through(tables.index_deadlines)
const build_that_stored_admin_token = steps_before(history.end_stored_admin_token)
const build_that_knew_ascii_spaces = steps_through(tables.keep_admin_token_unstored)
const build_that_made_offers_once = steps_before(tables.add_times_made)

// A migration takes about 200 ms of a scene's time, and `run` would only wait 10 s for them all.
fn after_upgrade(earlier: [db.Step], inserts: [Sql], scene: fn()) {
  test_db.run(
    main.main,
    earlier,
    autostart: false,
    settings: ["PORT=8090"],
    inserts: inserts,
    () => {
      _ = scenarios.start_command("")
      expect scenarios.becomes_true(1m, () => registrar().get("/healthz").end is :status(200))
      scene()
    },
  )
}

// The same, with Ann stored as account 2 before the other rows.
fn with_stored_ann(earlier: [db.Step], take inserts: List<Sql>, scene: fn(Person)) {
  inserts.insert(0, "insert into account (name, role) values ('Ann', 'student')")
  after_upgrade(earlier, inserts, () => scene(campus.sign_in(2, "Ann")))
}

// ## Ann's rows, as those builds stored them

// Enrolls her in course 1 of term 1. Its department is account 3.
fn stored_algebra(stored_grade: Str?) -> List<Sql> {
  [
    "insert into account (name, role) values ('Mathematics', 'department')",
    "insert into term (name, grades_due_on) values ('Spring 2027', '2027-05-20')",
    "insert into course (term_id, department_id, code, title) values (1, 3, 'ALGEBRA', 'All about ALGEBRA')",
    "insert into enrollment (student_id, course_id, grade) values (2, 1, {stored_grade})",
  ]
}

// `name_key` is the name's part of the key, as that build worked it out.
fn stored_recipient(name: Str, name_key: Str) -> Sql {
  key = "{name_key}\n1 main st"
  "insert into recipient (student_id, name, address, key) values (2, {name}, '1 Main St', {key})"
}

fn stored_yale() -> List<Sql> { [stored_recipient("Yale", "yale")] }

// Issues a transcript on 2026-12-01, whose deadline is 2027-03-02. Its order, line and envelope
// have its number. In the first build, which had no mail room, that sent it.
fn issued(
  number: Int,
  recipient_id: Int,
  take entries: List<Entry>,
  replaces: [Int] = [],
) -> List<Sql> {
  printed = json.AsText(Contents { student_name: "Ann", entries })

  // Each statement is checked by itself, so a hold keeps the line waiting until it has its copy.
  [
    add_hold,
    "insert into orders (student_id) values (2)",
    """
      insert into line (student_id, order_id, recipient_id, document, deadline)
      values (2, {number}, {recipient_id}, 'transcript', '2027-03-02')
      """,
    """
      with lifted as (delete from hold), released as (update line set status = 'released' where id = {number}),
        made as (
          insert into envelope (number, student_id, recipient_id, sent_at)
          values ({number}, 2, {recipient_id}, '2026-12-01'))
      insert into issued_copy
        (number, envelope_number, student_id, recipient_id, line_id, document, contents, replaces)
      values ({number}, {number}, 2, {recipient_id}, {number}, 'transcript', {printed}, {replaces}::int8[])
      """,
    "update counter set last_envelope = {number}, last_copy = {number}",
  ]
}

// The same, in a build that had a mail room. Mailing it closes the offers of what it replaces.
fn mailed(number: Int, recipient_id: Int, entry: Entry, replaces: [Int] = []) -> List<Sql> {
  var statements = issued(number, recipient_id, [entry], replaces)
  statements.push("""
    with replaced as (update offer set status = 'replaced' where copy_number = any({replaces}))
    update envelope set status = 'mailed', mailed_at = now() where number = {number}
    """)
  statements
}

// Ann has an A, in a database from before offers were made again or addresses stood corrected.
fn with_stored_a(take inserts: List<Sql>, scene: fn(Person)) {
  with_stored_ann(build_that_made_offers_once, stored_algebra("a") + inserts, scene)
}

// ## From the first builds

// Adding ready_line_goes_out reads the stored lines, and a server that it refused wouldn't start.
test "the later rules are added to a database whose lines wait for each thing" {
  waiting: List<Sql> = [
    "insert into account (name, role) values ('Bo', 'student')",
    "insert into term (name, grades_due_on) values ('Autumn', '2027-12-20')",
    "insert into degree (student_id, title, expected_on) values (2, 'BA', '2027-06-10')",
    "insert into hold (student_id, reason, placed_by) values (4, 'Fine', 1)",
    "insert into recipient (student_id, name, address, key) values (4, 'Duke', '', '')",
    "insert into orders (student_id) values (2), (4)",
    """
      insert into line (student_id, order_id, recipient_id, document, term_id, degree_id) values
        (2, 1, 1, 'transcript', 1, null), (2, 1, 1, 'transcript', 2, null),
        (2, 1, 1, 'transcript', null, 1), (4, 2, 2, 'transcript', null, null)
      """,
  ]
  with_stored_ann(first_build, stored_algebra("incomplete") + stored_yale() + waiting, _ => {
    expect refusal("delete from hold").contains("ready_line_goes_out")
    expect registrar().delete("/students/4/holds/1").status() == 204
    expect envelopes_made() == ["Duke: 1"]
  })
}

// Yale was sent a grade and a degree, and then neither. The degree has been awarded again since.
test "copies from before there were follow-ups count, but past postings aren't revisited" {
  taken_back: List<Sql> = [
    "insert into degree (student_id, title, expected_on, awarded_on) values (2, 'BA', '2027-03-01', '2027-03-01')",
    correction(algebra(:a), algebra(none)),
    correction(diploma("BA"), none),
    offer(1, 1, status: "replaced"),
  ]
  sent = issued(1, 1, [algebra(:a), diploma("BA")]) + taken_back + issued(2, 1, [algebra(none)])
  with_stored_ann(first_build, stored_algebra(none) + stored_yale() + sent, ann => {
    expect campus.award(ann, 1).status() == 204 and campus.replacements() == []
    expect grade(registrar(), ann, 1, "F").status() == 204
    expect campus.replacements() == ["Yale copies [2] corrections [] made 3"]
  })
}

test "a student can still cancel a line that was stored before replacements were marked" {
  held: List<Sql> = [
    add_hold,
    "insert into orders (student_id) values (2)",
    "insert into line (student_id, order_id, recipient_id, document) values (2, 1, 1, 'transcript')",
  ]
  with_stored_ann(first_build, stored_yale() + held, ann => {
    expect ann.client.delete("/orders/1/lines/1").status() == 204
  })
}

test "an envelope from before there were statuses was mailed when it was made" {
  with_stored_ann(first_build, stored_yale() + issued(1, 1, [algebra(none)]), _ => {
    office = registrar()
    expect office.post("/students/2/holds", `{"reason":"Fine"}`).status() == 201
    listed = office.get("/envelopes?status=mailed")
    expect listed.text_at("items.0.mailed_at") == listed.text_at("items.0.sent_at")
    expect listed.text_at("items.0.sent_at").starts_with("2026-12-01")
    expect campus.is_conflict(campus.mail_envelope(office, 1), "already_mailed")
    expect office.get("/orders/1").int_at("lines.0.copy_number") == 1
    expect office.get("/deadlines").int_at("items.size") == 0
  })
}

test "a token that was stored for the first registrar is ended, and no other can be" {
  inserts: List<Sql> = [
    "update account set token_hash = 'first'",
    "insert into account (name, role, token_hash) values ('Deputy', 'registrar', 'second')",
  ]
  after_upgrade(build_that_stored_admin_token, inserts, () => {
    expect test_db.rows("select name from account where token_hash is not null") == [["Deputy"]]
    expect refusal("update account set token_hash = 'third' where id = 1")
      .contains("admin_token_is_unstored")
  })
}

// ## Corrected addresses

// Envelope 1 went to recipient 1, and was resent to recipient 2, at another address.
fn resent_elsewhere() -> List<Sql> {
  moved: List<Sql> = [
    "insert into recipient (student_id, name, address, key) values (2, 'Yale', '2 Elm St', 'yale\n2 elm st')",
  ]
  mark: List<Sql> = ["update orders set resent_envelope = 1 where id = 2"]
  stored_yale() + moved + mailed(1, 1, algebra(:a)) + mailed(2, 2, algebra(:a)) + mark
}

test "a resend that an earlier build stored corrects its address" {
  with_stored_a(resent_elsewhere(), ann => {
    _ = correct_grade(registrar(), ann, 1, "F")
    expect campus.resent_to() == [(1, 2), (2, none)]
    expect campus.is_conflict(campus.accept_offers(ann.client, 1), "address_corrected")
  })
}

test "a replacement that an earlier build accepted for a corrected address ends that correction" {
  var inserts = resent_elsewhere()
  inserts.push("""
    with lowered as (update enrollment set grade = 'f'),
      added as ({correction(algebra(:a), algebra(:f))} returning id)
    insert into offer (student_id, correction_id, copy_number, recipient_id, document)
    select 2, added.id, number, recipient_id, document from added, issued_copy
    """)
  with_stored_a(inserts + mailed(3, 1, algebra(:f), replaces: [1]), ann => {
    expect correct_grade(registrar(), ann, 1, "D").status() == 201
    expect campus.replacements()
      == ["Yale copies [3] corrections [2] made 2", "Yale copies [2] corrections [1] made 2"]
    expect campus.resent_to() == [(1, none), (2, none)]
    listed = registrar().get("/replacements")
    for at in 0..2 {
      expect listed.json_at("items.{at}.to_order") == `["transcript"]`
    }
  })
}

// ## Recipients

test "a recipient that was stored with any kind of space is still found" {
  var spaces = ""
  for code in 0..0x10000 {
    if Char.of(u32(code)) is some(c) and c.is_space() { spaces.push_char(c) }
  }

  // These are Ann's recipients 1 to 5. Their keys are as they were made, by ASCII's spaces alone.
  names: List<Text> = ["a{spaces}b", "c\u{a0}d", "c d", "e\u{a0}f", "e\u{3000}f"]
  recipients = names.map(name => stored_recipient(name, name.words().list().join(" ")))
  with_stored_ann(build_that_knew_ascii_spaces, recipients, ann => {
    placed = order(ann, names.map(name => line(name, now)))
    expect List.filled_by(5, at => placed.int_at("lines.{at}.recipient.id")) == [1, 2, 2, 4, 4]
  })
}

test "stored recipients that differ only in their i's stay apart, and new lines go to the earliest" {
  names = ["Işık Üniversitesi", "IŞIK ÜNİVERSİTESİ", "Işik Üniversitesi"]
  recipients = names.map(name => stored_recipient(name, unicode.name_key(name)))
  with_stored_a(recipients + mailed(1, 1, algebra(:a)) + mailed(2, 2, algebra(:a)), ann => {
    placed = order(ann, names.map(name => line(name, now)))
    expect List.filled_by(3, at => placed.int_at("lines.{at}.recipient.id")) == [1, 1, 1]
    corrected = correct_grade(registrar(), ann, 1, "F")
    expect campus.offers_of(corrected) == ["{names[0]} 1 open", "{names[1]} 2 open"]
    expect campus.replacements().size == 2
  })
}

// The migration works out keys in SQL, so it has to agree with the server about them all.
test "stored recipients match just as new ones do, whatever accents their i's have" {
  set_time_limit(120s)
  var keys = Map<Text, Text>()  // Each name, by the key that an earlier build gave it.
  accents = ["", "\u{301}", "\u{307}", "\u{323}"]
  for letter in ["İ", "ı", "i", "z"] {
    for first in accents {
      for second in accents {
        name = "{letter}{first}{second}"
        _ = keys.get_or_insert(unicode.name_key(name), name)
      }
    }
  }

  lines = keys.values().map(name => line(name, now))
  with_stored_a(keys.map((key, name) => stored_recipient(name, key)), ann => {
    (stored, fresh) = (order(ann, lines), order(campus.new_person("Bo", "student"), lines))
    for at in 0..lines.size {
      expect stored.int_at("lines.{at}.recipient.id") <= at + 1
      expect stored.text_at("lines.{at}.recipient.name")
        == fresh.text_at("lines.{at}.recipient.name")
    }
  })
}

test "a stored name that would now be refused is still listed, resent and mailed" {
  name = each("\u{200b}", "a\u{1b}b")
  with_stored_a([stored_recipient(name, name)] + mailed(1, 1, algebra(:a)), ann => {
    office = registrar()
    expect campus.resend_envelope(office, 1).text_at("lines.0.recipient.name") == name
    expect campus.mail_envelope(office, 2).status() == 204
    expect envelopes_made() == ["{name}: 1", "{name}: 2"]
    _ = correct_grade(office, ann, 1, "F")
    expect campus.accept_offers(ann.client, 1).status() == 201
  })
}
