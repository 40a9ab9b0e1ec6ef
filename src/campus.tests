// Helpers for scenes, which run the real server beside an empty database, on a simulated network
// and clock. The clock starts on 2027-03-01.
import json
import keys { FakeKeys }
import server/db { Schema }
import server/scenarios { Reply, TestClient, as_user }
import server/test_db
import ./database
import ./main

const admin_token: Str = "the registrar's token for tests"

// The test database accepts any client, so its password is empty.
pub fn test_keys() -> FakeKeys {
  FakeKeys.with_keys([("DATABASE_URL", "".bytes), ("ADMIN_TOKEN", admin_token.bytes)])
}

pub fn with_server(scene: fn()) { test_db.run(main.main, database.Migrations.steps, scene) }

pub fn is_conflict(reply: Reply, code: Str) -> Bool {
  reply.status() == 409 and reply.text_at("code") == code
}

// ## People

pub data Person { id: Int, client: TestClient }

pub fn with_token(name: Str, token: Str) -> TestClient {
  as_user(name).with_header("authorization", "Bearer {token}")
}

pub fn registrar() -> TestClient { with_token("registrar", admin_token) }

// Gives an account a new token.
pub fn sign_in(id: Int, name: Str) -> Person {
  token = registrar().post("/accounts/{id}/token", "").text_at("token")
  Person { id, client: with_token(name, token) }
}

pub fn new_person(name: Str, role: Str) -> Person {
  body = json.object().put("name", name).put("role", role).finish()
  sign_in(registrar().post("/accounts", body).int_at("id"), name)
}

// ## Records

pub fn new_term(name: Str, grades_due_on: Str = "2027-05-20") -> Int {
  body = json.object().put("name", name).put("grades_due_on", grades_due_on).finish()
  registrar().post("/terms", body).int_at("id")
}

pub fn course_json(term_id: Int, department_id: Int, code: Str, title: Str? = none) -> Text {
  json.object()
    .put("term_id", term_id)
    .put("department_id", department_id)
    .put("code", code)
    .put("title", title else "All about {code}")
    .finish()
}

pub fn new_course(term_id: Int, department: Person, code: Str, title: Str? = none) -> Int {
  registrar().post("/courses", course_json(term_id, department.id, code, title)).int_at("id")
}

pub fn put_title(caller: TestClient, course_id: Int, title: Str) -> Reply {
  caller.put("/courses/{course_id}/title", json.object().put("title", title).finish())
}

pub fn enroll(student: Person, course_id: Int) {
  expect registrar().put("/courses/{course_id}/students/{student.id}", "").status() == 204
}

pub fn grade(grader: TestClient, student: Person, course_id: Int, letter: Str) -> Reply {
  body = json.object().put("grade", letter).finish()
  grader.put("/courses/{course_id}/students/{student.id}/grade", body)
}

pub fn correct_grade(grader: TestClient, student: Person, course_id: Int, letter: Str?) -> Reply {
  body = json.object().raw("grade", json.encode(letter)).put("reason", "Added up wrongly").finish()
  grader.post("/courses/{course_id}/students/{student.id}/corrections", body)
}

pub fn new_degree(student: Person, title: Str, expected_on: Str = "2027-06-10") -> Int {
  body = json.object().put("title", title).put("expected_on", expected_on).finish()
  registrar().post("/students/{student.id}/degrees", body).int_at("id")
}

pub fn award(student: Person, degree_id: Int, on_day: Str = "2027-03-01") -> Reply {
  body = json.object().put("awarded_on", on_day).finish()
  registrar().put("/students/{student.id}/degrees/{degree_id}/award", body)
}

pub fn place_hold(clerk: Person, student: Person) -> Int {
  clerk.client.post("/students/{student.id}/holds", `{"reason":"Library fine"}`).int_at("id")
}

pub fn lift_hold(clerk: Person, student: Person, hold_id: Int) -> Reply {
  clerk.client.delete("/students/{student.id}/holds/{hold_id}")
}

pub fn correct_degree(student: Person, degree_id: Int, title: Str, on_day: Str?) -> Reply {
  body = json.object()
    .put("title", title)
    .raw("awarded_on", json.encode(on_day))
    .put("reason", "Entered wrongly")
    .finish()
  registrar().post("/students/{student.id}/degrees/{degree_id}/corrections", body)
}

// ## Orders

pub const now: Str = `{"when":"now"}`
pub fn after_grades(term_id: Int) -> Text { "\{\"when\":\"after_grades\",\"term_id\":{term_id}}" }

pub fn after_degree(degree_id: Int) -> Text {
  "\{\"when\":\"after_degree\",\"degree_id\":{degree_id}}"
}

// Returns the JSON of an order's line.
pub fn line(
  to: Str,
  send: Str,
  document: Str = "transcript",
  deadline: Str? = none,
  address: Str = "1 Main St",
) -> Text {
  json
    .object()
    .object("recipient", json.object().put("name", to).put("address", address))
    .put("document", document)
    .raw("send", send)
    .put("deadline", deadline)
    .finish()
}

pub fn order(student: Person, lines: [Text]) -> Reply {
  student.client.post("/orders", "\{\"lines\":[{lines.join(",")}]}")
}

pub fn line_path(placed: Reply, at: Int) -> Text {
  "/orders/{placed.int_at("id")}/lines/{placed.int_at("lines.{at}.id")}"
}

// ## Envelopes

data Sent { recipient_name: Text, status: Text, copies: List<Int> }
data Mail is json.Json { items: List<Sent> }

fn list_envelopes(query: Str) -> List<Sent> {
  json.decode<Mail>(registrar().get("/envelopes?{query}").body).items
}

// Returns each envelope that has been made, as in "Yale: 1 2", where those are its copies' numbers.
pub fn envelopes_made(since: Int = 0) -> List<Text> {
  list_envelopes("since={since}")
    .map(sent => "{sent.recipient_name}: {sent.copies.map(number => "{number}").join(" ")}")
}

pub fn envelope_statuses() -> List<Text> { list_envelopes("").map(sent => sent.status) }

pub fn mail_envelope(clerk: TestClient, number: Int) -> Reply {
  clerk.post("/envelopes/{number}/mail", "")
}

// `to` is a corrected name and address.
pub fn resend_envelope(clerk: TestClient, number: Int, to: (Str, Str)? = none) -> Reply {
  path = "/envelopes/{number}/resend"
  (name, address) = to else return clerk.post(path, `{}`)
  recipient = json.object().put("name", name).put("address", address)
  clerk.post(path, json.object().object("recipient", recipient).finish())
}

fn mail_all_seen_by(reader: TestClient) {
  listed = reader.get("/envelopes?status=to_mail")
  for at in 0..listed.int_at("items.size") {
    expect mail_envelope(registrar(), listed.int_at("items.{at}.number")).status() == 204
  }
}

// Mails every envelope that's in the mail room.
pub fn mail_all() { mail_all_seen_by(registrar()) }

pub fn order_and_mail(student: Person, lines: [Text]) -> Reply {
  placed = order(student, lines)
  mail_all_seen_by(student.client)
  placed
}

// ## Offers and replacements

data Offered { recipient_name: Text, copy_number: Int, status: Text }
data Offers is json.Json { offers: List<Offered> }

// Returns a correction's offers, as in "Yale 1 open", where that's the outdated copy's number.
pub fn offers_of(corrected: Reply) -> List<Text> {
  json.decode<Offers>(registrar().get("/corrections/{corrected.int_at("id")}").body).offers
    .map(offer => "{offer.recipient_name} {offer.copy_number} {offer.status}")
}

// A row of `GET /replacements`.
pub data Needing {
  recipient_id: Int,
  recipient_name: Text,
  outdated_copies: List<Int>,
  corrections: List<Int>,
  to_order: List<Text>,
  offers_made: Int,
  resent_to: Int? = none,
}

data NeedingPage is json.Json { items: List<Needing> }

pub fn list_replacements(reader: TestClient) -> List<Needing> {
  json.decode<NeedingPage>(reader.get("/replacements").body).items
}

// Returns each recipient who needs a replacement, as in "Yale copies [3] corrections [1] made 2".
pub fn replacements() -> List<Text> {
  list_replacements(registrar()).map(row => {
    "{row.recipient_name} copies {row.outdated_copies} corrections {row.corrections} made {row.offers_made}"
  })
}

// Returns the first listed recipient's `to_order`, as JSON.
pub fn to_order() -> Text { registrar().get("/replacements").json_at("items.0.to_order") }

// Returns each listed recipient's id and `resent_to`.
pub fn resent_to() -> List<(Int, Int?)> {
  list_replacements(registrar()).map(row => (row.recipient_id, row.resent_to))
}

pub fn accept_offers(caller: TestClient, recipient_id: Int) -> Reply {
  caller.post("/replacements/{recipient_id}/accept", "")
}

pub fn decline_offers(clerk: TestClient, recipient_id: Int, offers_made: Int) -> Reply {
  body = json.object().put("offers_made", offers_made).finish()
  clerk.post("/replacements/{recipient_id}/decline", body)
}

// ## Deadlines

pub data Blame { department: Text? = none }
pub data Addressee { name: Text }
pub data ListedLine { id: Int, recipient: Addressee, deadline: Text, waiting_for: List<Blame> }

// A row of `GET /deadlines`.
pub data Listed { threat: Text, student_name: Text, line: ListedLine }
pub data DeadlinesPage is json.Json { items: List<Listed>, next: Text? = none }

pub fn list_deadlines(query: Str = "") -> DeadlinesPage {
  json.decode<DeadlinesPage>(registrar().get("/deadlines{query}").body)
}

// Returns the departments whose grades the line is waiting for.
pub fn Listed.departments(self) -> List<Text> {
  @line.waiting_for.filter_map(blame => blame.department)
}

// ## Scenes to start from

// Ann takes two courses in the spring, one from each department, and is working toward a degree.
pub data Campus {
  ann: Person,
  clerk: Person,
  math: Person,
  history: Person,
  spring: Int,
  algebra: Int,
  rome: Int,
  degree: Int,
}

pub fn new_campus() -> Campus {
  (ann, clerk) = (new_person("Ann", "student"), new_person("Cy", "clerk"))
  (math, history) = (new_person("Mathematics", "department"), new_person("History", "department"))
  spring = new_term("Spring 2027")
  (algebra, rome) = (new_course(spring, math, "ALGEBRA"), new_course(spring, history, "ROME"))
  enroll(ann, algebra)
  enroll(ann, rome)
  degree = new_degree(ann, "Bachelor of Arts")
  Campus { ann, clerk, math, history, spring, algebra, rome, degree }
}

pub fn with_campus(scene: fn(Campus)) { with_server(() => scene(new_campus())) }

// The same, except that Ann only takes History's course.
pub fn with_one_course(scene: fn(Campus)) {
  with_campus(school => {
    expect registrar().delete("/courses/{school.algebra}/students/{school.ann.id}").status() == 204
    scene(school)
  })
}

// The same, once Ann has an A in that course, and Yale has been mailed it. The recipient, the
// envelope and the copy are each number 1.
pub fn with_an_a_at_yale(scene: fn(Campus)) {
  with_one_course(school => {
    expect grade(school.history.client, school.ann, school.rome, "A").status() == 204
    _ = order_and_mail(school.ann, [line("Yale", now)])
    scene(school)
  })
}
