// The steps of a random history. Each is taken on both the server and the plain version.
import random
import server/scenarios { Reply }
import ../campus { Campus, Needing, Person, registrar }
import ./checks { expect_harmless, expect_offers }
import ./plain {
  Course, Day, Issued, Letter, Model, Recipient, Term, Titles, Wait, Waiting, Wanted, date_of,
}

// A row of the list of replacements, and how many changes there had been when it was read.
pub data Reading { row: Needing, changes_seen: Int }

// A student on the server, beside their plain version.
pub data Student { person: Person, degree_id: Int, model: Model, unanswered: Reading? = none }

// What all of a history's students share.
pub data World { school: Campus, rng: random.Rng, titles: Titles, today: Day = 0 }

// ## Orders

const waits: List<Wait> = [:nothing, :grades(:spring), :grades(:autumn), :degree]

fn line_in(
  placed: Reply,
  at: Int,
  wanted: Wanted,
  deadline: Day?,
  is_replacement: Bool = false,
) -> Waiting {
  (id, order_id) = (placed.int_at("lines.{at}.id"), placed.int_at("id"))
  Waiting { id, order_id, wanted, deadline, is_replacement }
}

// Most are on or beside a day that decides something.
fn some_deadline(model: Model, edit rng: random.Rng, today: Day) -> Day? {
  days = [today, today + 7, Term.spring.grades_due, Term.autumn.grades_due, model.degree_due]
  (try days.get(rng.below(6))) + rng.below(3) - 1
}

fn respell(text: Str, edit rng: random.Rng) -> Text {
  match rng.below(4) {
    0 => copy text
    1 => text.upper_ascii()
    2 => text.replace("i", "İ").upper_ascii()
    else => " {text.lower_ascii().replace(" ", " \n")} "
  }
}

fn order(edit student: Student, edit rng: random.Rng, today: Day) {
  edit model = student.model
  var wanted = List<(Wanted, Day?)>(), lines = List<Text>()
  for _ in 0..=rng.below(3) {
    to = Recipient.all[rng.below(3)]
    line = Wanted { to, is_transcript: rng.below(4) > 0, wait: waits[rng.below(4)] }
    send = match line.wait {
      :nothing => copy campus.now
      :grades(term) => campus.after_grades(term.id)
      :degree => campus.after_degree(student.degree_id)
    }

    name = respell(to.title, edit rng)
    if not model.spellings.has(to) { model.spellings[to] = name }
    (address, deadline) = (respell(to.address, edit rng), some_deadline(model, edit rng, today))
    day = deadline.map(date_of)
    lines.push(campus.line(name, send, line.document(), day, address))
    wanted.push((line, deadline))
  }

  placed = campus.order(student.person, lines)
  for at, (line, deadline) in wanted { model.add_line(line_in(placed, at, line, deadline)) }
}

fn cancel(edit student: Student, is_by_student: Bool) {
  edit model = student.model
  line = model.waiting.last() else return
  client = if is_by_student { student.person.client } else { registrar() }
  is_refused = is_by_student and line.is_replacement
  path = "/orders/{line.order_id}/lines/{line.id}"
  expect client.delete(path).status() == if is_refused { 403 } else { 204 }
  if not is_refused { model.cancel_last_line() }
}

// ## The record

fn set_grade(edit student: Student, school: Campus, course: Course, grade: Letter?) {
  edit model = student.model
  letter = grade.map(posted => posted.printed())
  grader = if course is :rome { school.history.client } else { school.math.client }
  if not model.taking.has(course) {
    expect campus.grade(grader, student.person, course.id, "A").status() == 404
    return
  }

  if grade == model.grades.get(course) { return }
  old_entry = model.entry(course)
  if grade is some(posted) {
    model.grades[course] = posted
  } else {
    _ = model.grades.swap_remove(course)
  }

  if old_entry.1 != "" {
    expect campus.grade(grader, student.person, course.id, "F").status() == 409
    corrected = campus.correct_grade(grader, student.person, course.id, letter)
    expect_offers(corrected, model.correct(old_entry))
  } else if letter is some(first) {
    expect campus.grade(grader, student.person, course.id, first).status() == 204
    model.follow_up("{course.id}")
  }
}

fn enroll_or_drop(edit student: Student, course: Course) {
  edit model = student.model
  if model.taking.add(course) { return campus.enroll(student.person, course.id) }
  dropped = registrar().delete("/courses/{course.id}/students/{student.person.id}")
  expect dropped.status() == if model.grades.has(course) { 409 } else { 204 }
  if not model.grades.has(course) { _ = model.taking.swap_remove(course) }
}

// Awards the degree, renames it, and takes it back, in turn.
fn change_degree(edit student: Student) {
  edit model = student.model
  title = copy model.degree else {
    expect campus.award(student.person, student.degree_id).status() == 204
    model.degree = "Bachelor of Arts"
    model.follow_up("degree")
    return
  }

  corrected = if title == "BSc" {
    model.degree = none
    campus.correct_degree(student.person, student.degree_id, "Bachelor of Arts", none)
  } else {
    model.degree = "BSc"
    campus.correct_degree(student.person, student.degree_id, "BSc", "2027-03-01")
  }

  expect_offers(corrected, model.correct(("degree", title)))
}

// ## Answers to offers

fn read_list(student: Student) -> List<Reading> {
  campus.list_replacements(student.person.client)
    .map(row => Reading { row, changes_seen: student.model.changes.size })
}

fn decline(edit model: Model, reading: Reading) {
  row = reading.row
  to = model.recipient_of(row.outdated_copies[0])
  reply = campus.decline_offers(registrar(), row.recipient_id, row.offers_made)
  if model.outdated(to).is_empty() {
    expect reply.status() == 409 and reply.text_at("code") == "no_offer"
  } else if row.offers_made != model.offers_made[to] {
    expect reply.status() == 409 and reply.text_at("code") == "offers_changed"
  } else {
    expect reply.status() == 204
    model.decline(to, reading.changes_seen)
  }
}

fn accept(edit model: Model, row: Needing, by: scenarios.TestClient) {
  to = model.recipient_of(row.outdated_copies[0])
  wanted = model.to_order(to)
  placed = campus.accept_offers(by, row.recipient_id)

  // What would hurt: a student's record going to an address that's known to be wrong.
  expect placed.status() != 201 or not model.resent_to.has(to)
  if model.outdated(to).is_empty() {
    expect campus.is_conflict(placed, "no_offer")
  } else if model.resent_to.has(to) {
    expect campus.is_conflict(placed, "address_corrected")
  } else if wanted.is_empty() {
    expect campus.is_conflict(placed, "already_ordered")
  } else {
    expect placed.status() == 201
  }

  for at, line in wanted {
    model.add_line(line_in(placed, at, line, deadline: none, is_replacement: true))
  }
}

fn answer(edit student: Student, edit rng: random.Rng) {
  reading = student.unanswered.take() else rng.choice(read_list(student)) else return
  if rng.below(3) == 0 { return decline(edit student.model, reading) }

  caller = if rng.below(2) == 0 { student.person.client } else { registrar() }
  accept(edit student.model, reading.row, by: caller)

  // A replacement only waits under a hold, and seldom until another step cancels it.
  if not student.model.holds.is_empty() and rng.below(2) == 0 {
    cancel(edit student, is_by_student: rng.below(3) > 0)
  }
}

// ## The mail room

pub fn mail_one(edit model: Model, chosen: Issued) {
  reply = campus.mail_envelope(registrar(), chosen.envelope)
  match chosen.status {
    :mailed => expect campus.is_conflict(reply, "already_mailed")
    :void => expect campus.is_conflict(reply, "void")
    :to_mail => {
      expect reply.status() == 204
      for fresh in model.enclosed_in(chosen.envelope) { expect_harmless(model, fresh) }
      model.mail(chosen.envelope)
    }
  }
}

fn resend(edit model: Model, lost: Issued, corrected: Recipient?) {
  reply =
    campus.resend_envelope(registrar(), lost.envelope, corrected.map(to => (to.title, to.address)))
  if lost.status is not :mailed {
    expect campus.is_conflict(reply, "not_mailed")
  } else if model.resent.values().has(lost.envelope) {
    expect campus.is_conflict(reply, "already_resent")
  } else {
    to = corrected else lost.to
    if to == lost.to {
      model.lose(lost.envelope)
    } else {
      model.resent_to[lost.to] = reply.int_at("lines.0.recipient.id")
    }

    if not model.spellings.has(to) { model.spellings[to] = to.title }
    for at, sent in model.enclosed_in(lost.envelope) {
      wanted = Wanted { ..sent.line.wanted, to }
      line = line_in(reply, at, wanted, sent.line.deadline, is_replacement: true)
      model.add_line(line)
      model.resent[line.id] = lost.envelope
    }
  }
}

fn resend_any(edit model: Model, edit rng: random.Rng) {
  // Few copies are mailed replacements, so half of the picks are among those.
  replacing = model.issued.filter(sent => sent.status is :mailed and not sent.replaces.is_empty())
  copies = if replacing.is_empty() or rng.below(2) == 0 { copy model.issued } else { replacing }
  lost = rng.choice(copies) else return
  resend(edit model, lost, corrected: Recipient.all.get(rng.below(6)))
}

// ## Choosing a step

// Each column says how often a kind of history takes the step.
pub table Step | usual: Int | around_offers: Int | slow_mail: Int {
  order        | 3          | 3                  | 5
  grade        | 5          | 8                  | 8
  degree       | 1          | 3                  | 5
  hold         | 1          | 2                  | 1
  lift         | 2          | 3                  | 4
  cancel       | 1          | 2                  | 1
  enroll       | 2          | 1                  | 2
  wait         | 1          | 0                  | 1
  look         | 1          | 2                  | 1
  answer       | 1          | 5                  | 5
  mail         | 0          | 0                  | 7
  resend       | 0          | 2                  | 3
  retitle      | 1          | 2                  | 3
}

pub fn take_a_step(edit student: Student, step: Step, edit world: World) {
  edit rng = world.rng
  match step {
    :order => order(edit student, edit rng, world.today)
    :grade => {
      grades: List<Letter?> = [:a, :a, :b, :b, :i, none]
      set_grade(edit student, world.school, Course.all[rng.below(3)], grades[rng.below(6)])
    }
    :degree => change_degree(edit student)
    :hold => student.model.holds.push(campus.place_hold(world.school.clerk, student.person))
    :lift => if student.model.holds.pop() is some(id) {
      _ = campus.lift_hold(world.school.clerk, student.person, id)
    }
    :cancel => cancel(edit student, is_by_student: rng.below(3) > 0)
    :enroll => enroll_or_drop(edit student, Course.all[rng.below(3)])
    :wait => {
      days = [1, 1, 7, 40][rng.below(4)]
      scenarios.move_clock(scenarios.day * days)
      world.today += days
    }
    :look => student.unanswered = rng.choice(read_list(student))
    :answer => answer(edit student, edit rng)
    :mail => {
      copies = if rng.below(5) == 0 { copy student.model.issued } else { student.model.unmailed() }
      mail_one(edit student.model, rng.choice(copies) else return)
    }
    :resend => resend_any(edit student.model, edit rng)
    :retitle => {
      (course, title) = (Course.all[rng.below(3)], ["Rmoe", "Rome", "Roma"][rng.below(3)])
      expect campus.put_title(registrar(), course.id, title).status() == 204
      world.titles[course] = title
    }
  }
}
