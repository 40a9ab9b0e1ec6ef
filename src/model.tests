import json
import keys { KeyChecks }
import random
import time { Date }
import server/scenarios
import ./campus { Campus, Needing, Person, registrar, with_campus }

with scenarios
with Keys, KeyChecks = campus.test_keys()

// A plain version of the spec. It calls none of the server's code.

// Two share a name, and two an address.
table Recipient | title: Str | address: Str {
  yale          | "Yale Law" | "1 Main St"
  annex         | "Yale Law" | "2 Elm St"
  duke          | "Duke Law" | "1 Main St"
}

// Days are counted from the scene's first.
type Day = Int

table Term | id: Int | grades_due: Day {
  spring   | 1       | 80
  autumn   | 2       | 120
}

type Wait = nothing | grades(Term) | degree
type Letter = a | b | i

// These are in the order that a transcript has.
table Course | id: Int | term: Term | department: Str {
  algebra    | 1       | :spring    | "Mathematics"
  rome       | 2       | :spring    | "History"
  logic      | 3       | :autumn    | "Mathematics"
}

// Each course's title, as it is now.
type Titles = Map<Course, Text>

fn date_of(day: Day) -> Text {
  date = Date { year: 2027, month: 3, day: 1 }.plus_days(day) else panic("too far off")
  "{date}"
}

data Wanted { to: Recipient, is_transcript: Bool, wait: Wait }

fn Wanted.document(self) -> Text {
  if @is_transcript { "transcript" } else { "degree_verification" }
}

// `path` cancels the line.
data Waiting { id: Int, path: Text, wanted: Wanted, deadline: Day?, is_replacement: Bool }

// An entry is a course's id or "degree", and then its grade or title.
type Entry = (Text, Text)

type Status = to_mail | mailed | void

type Answer = open | replaced | withdrawn | declined

// `subject` is a course's id or "degree". A follow-up has no `old_entry`.
data Offer { subject: Text, old_entry: Entry? = none, status: Answer = :open }

fn Offer.would_be_withdrawn(self, current: [Entry]) -> Bool {
  if @old_entry is some(entry) { current.has(entry) } else { not has_posted(current, @subject) }
}

data Issued {
  number: Int,
  line: Waiting,
  envelope: Int,
  status: Status = :to_mail,
  to: Recipient,
  is_transcript: Bool,
  entries: List<Entry>,
  titles: List<Text>,  // Those of its courses, which only matter to how it's printed.
  replaces: List<Int>,
  offers: List<Offer> = [],
}

fn Issued.was_mailed(self, to: Recipient, is_transcript: Bool) -> Bool {
  @status is :mailed and @to == to and @is_transcript == is_transcript
}

fn Issued.has_offer(self) -> Bool { @offers.any(offer => offer.status is :open) }

fn Issued.close_offers(edit self, answer: Answer) {
  for edit offer in @offers {
    if offer.status is :open { offer.status = answer }
  }
}

fn has_posted(entries: [Entry], subject: Str) -> Bool {
  entries.any(entry => entry.0 == subject and entry.1 != "")
}

// How many have been made.
data Totals { envelopes: Int = 0, copies: Int = 0 }

// One student's record, lines and copies.
data Model {
  name: Text,
  student: Person,
  degree_id: Int,
  degree_due: Day,
  taking: Set<Course> = Set.of(Course.all),
  grades: Map<Course, Letter> = Map(),
  degree: Text? = none,  // Its title, while it's awarded.
  holds: List<Int> = [],
  waiting: List<Waiting> = [],
  issued: List<Issued> = [],
  spellings: Map<Recipient, Text> = Map(),  // The first of each name.
  offers_made: Map<Recipient, Int> = Map(),
  resent: Map<Int, Int> = Map(),  // The lost envelope of each resent line, until that's canceled.
  unanswered: Reading? = none,
  lost: Set<Int> = Set(),  // The envelopes that were resent to their own recipients.
  resent_to: Map<Recipient, Int> = Map(),  // The new id for each address that stands corrected.
  changes: List<Text> = [],  // What each posting or correction was about, in order.
  declined: Map<Recipient, Int> = Map(),  // How many of those the latest decline had seen.
}

fn Letter.printed(self) -> Text { @name.upper_ascii() }

fn Model.entry(self, course: Course) -> Entry {
  ("{course.id}", @grades.get(course).map(letter => letter.printed()) else "")
}

fn Model.courses(self) -> List<Course> { Course.all.filter(course => @taking.has(course)) }
fn Model.name_of(self, to: Recipient) -> Text { @spellings.get(to) else panic("never ordered") }

fn Model.unfinished(self, term: Term) -> List<Course> {
  @courses().filter(course => course.term == term and @grades.get(course) is none | some(:i))
}

fn Model.entries(self, is_transcript: Bool) -> List<Entry> {
  var entries = @courses().filter(_ => is_transcript).map(course => @entry(course))
  if @degree is some(title) { entries.push(("degree", title)) }
  entries
}

fn Model.is_ready(self, wait: Wait) -> Bool { @holds.is_empty() and @has_results(wait) }

fn Model.has_results(self, wait: Wait) -> Bool {
  match wait {
    :nothing => true
    :grades(term) => @courses().any(course => course.term == term) and @unfinished(term).is_empty()
    :degree => @degree is not none
  }
}

fn Model.unmailed(self) -> List<Issued> { @issued.filter(sent => sent.status is :to_mail) }

// Voids the envelope of each of these copies.
fn Model.void(edit self, spoiled: [Issued]) {
  for edit sent in @issued {
    if spoiled.any(other => other.envelope == sent.envelope) {
      sent.status = :void
      @waiting.push(sent.line)
    }
  }

  @waiting.sort_by(line => line.id)
}

// Returns the new envelopes, in the form that `campus.envelopes_made` has.
fn Model.send_what_is_ready(edit self, edit totals: Totals, titles: Titles) -> List<Text> {
  ready = @waiting.filter(line => @is_ready(line.wanted.wait))
  @waiting = @waiting.filter(line => not @is_ready(line.wanted.wait))
  var recipients = List<Recipient>(), mail = List<Text>()
  for line in ready { recipients.push_unique(line.wanted.to) }
  for to in recipients {
    var envelope = "{@name_of(to)}:"
    totals.envelopes += 1
    for line in ready.filter(line => line.wanted.to == to) {
      is_transcript = line.wanted.is_transcript
      totals.copies += 1
      @issued.push(Issued {
        number: totals.copies,
        line,
        envelope: totals.envelopes,
        to,
        is_transcript,
        entries: @entries(is_transcript),
        titles: @courses().filter(_ => is_transcript).map(course => titles[course]),
        replaces: @outdated_numbers(line.wanted),
      })

      envelope.add(" {totals.copies}")
    }

    mail.push(envelope)
  }

  mail
}

// What would hurt, whatever the rules on voiding say: mailing a copy early, twice or with an entry
// that's wrong, or as the replacement for a grade or degree that it doesn't have.
fn Model.expect_harmless(self, fresh: Issued) {
  expect @is_ready(fresh.line.wanted.wait)
  expect not @issued.any(sent => sent.status is :mailed and sent.line.id == fresh.line.id)
  current = @entries(fresh.is_transcript)
  expect fresh.entries.all(entry => entry.1 == "" or current.has(entry))
  for replaced in @issued.filter(sent => fresh.replaces.has(sent.number)) {
    expect current.all(entry => {
      entry.1 == "" or fresh.entries.has(entry) or not has_posted(replaced.entries, entry.0)
    })
  }
}

fn Model.mail(edit self, envelope: Int) {
  enclosed = @issued.filter(sent => sent.envelope == envelope)
  for fresh in enclosed { @expect_harmless(fresh) }
  for edit sent in @issued {
    if sent.envelope == envelope { sent.status = :mailed }
    if enclosed.any(fresh => fresh.replaces.has(sent.number)) { sent.close_offers(:replaced) }
  }
}

fn Model.make_again(edit self, is_chosen: fn(Int, Offer) -> Bool) {
  current = @entries(is_transcript: true)
  for edit sent in @issued {
    for edit offer in sent.offers {
      if not is_chosen(sent.number, offer) or offer.would_be_withdrawn(current) { continue }
      offer.status = :open
      @offers_made.increment(sent.to)
    }
  }
}

// The record has just changed.
fn Model.note_change(edit self, subject: Str) {
  @changes.push(subject)
  @make_again((_, offer) => offer.subject == subject and offer.status is :open | :declined)
}

// Returns the recipient and the number of each mailed copy that has the old entry.
fn Model.correct(edit self, old_entry: Entry) -> List<Text> {
  @note_change(old_entry.0)
  @void(@unmailed().filter(sent => sent.entries.has(old_entry)))
  var offered = List<Text>()
  for at in 0..@issued.size {
    if @issued[at].status is not :mailed or not @issued[at].entries.has(old_entry) { continue }
    @issued[at].offers.push(Offer { subject: old_entry.0, old_entry })
    @offers_made.increment(@issued[at].to)
    offered.push("{@name_of(@issued[at].to)} {@issued[at].number}")
  }

  offered
}

// A course with no grade has got one, or the degree has been awarded.
fn Model.follow_up(edit self, subject: Str) {
  @note_change(subject)
  @void(@unmailed().filter(fresh => {
    not has_posted(fresh.entries, subject) and @issued.any(sent => {
      sent.was_mailed(fresh.to, fresh.is_transcript) and has_posted(sent.entries, subject)
    })
  }))

  for to in Recipient.all {
    for kind in [false, true] {
      at = @issued.find_last_where(sent => sent.was_mailed(to, kind)) else continue
      was_told =
        @issued[..at].any(sent => sent.was_mailed(to, kind) and has_posted(sent.entries, subject))
      if was_told and not has_posted(@issued[at].entries, subject) {
        @issued[at].offers.push(Offer { subject })
        @offers_made.increment(to)
      }
    }
  }
}

fn Model.outdated(self, to: Recipient) -> List<Issued> {
  @issued.filter(sent => sent.to == to and sent.has_offer())
}

fn Model.outdated_numbers(self, like: Wanted) -> List<Int> {
  @outdated(like.to)
    .filter(sent => sent.is_transcript == like.is_transcript)
    .map(sent => sent.number)
}

fn Model.to_order(self, to: Recipient) -> List<Wanted> {
  [false, true].map(is_transcript => Wanted { to, is_transcript, wait: :nothing }).filter(line => {
    numbers = @outdated_numbers(line)
    not numbers.is_empty()
      and not @resent_to.has(to)
      and not @waiting.any(other => other.wanted == line)
      and not @unmailed().any(fresh => numbers.all(number => fresh.replaces.has(number)))
  })
}

fn Model.forget_what_is_true_again(edit self) {
  current = @entries(is_transcript: true)
  for edit sent in @issued {
    for edit offer in sent.offers {
      if offer.status is :open and offer.would_be_withdrawn(current) { offer.status = :withdrawn }
    }
  }
}

// A threatened line, with the departments whose grades it lacks.
data Threatened {
  deadline: Text,
  line_id: Int,
  student: Text,
  threat: Text,
  departments: List<Text>,
}

fn Model.expected_day(self, wait: Wait) -> Day? {
  if @has_results(wait) { return none }
  match wait {
    :nothing => none
    :grades(term) => term.grades_due
    :degree => @degree_due
  }
}

fn Model.threatened(self, today: Day) -> List<Threatened> {
  (@waiting + @unmailed().map(sent => sent.line)).filter_map(line => {
    wait: Wait = if @waiting.has(line) { line.wanted.wait } else { :nothing }
    (deadline, expected) = (try line.deadline, @expected_day(wait))
    threat = if deadline < today {
      "overdue"
    } else if expected is some(day) and day > deadline {
      "expected_too_late"
    } else if deadline <= today + 7 {
      "near"
    } else if expected is some(day) and day < today {
      "running_late"
    } else {
      return none
    }

    missing: List<Course> = if wait is :grades(term) { @unfinished(term) } else { [] }
    departments = missing.map(course => copy course.department)
    Threatened {
      deadline: date_of(deadline),
      line_id: line.id,
      student: @name,
      threat,
      departments,
    }
  })
}

// ## Each step, on both the server and the model

fn expect_offers(corrected: scenarios.Reply, expected: List<Text>) {
  expect campus.offers_of(corrected).map(offer => copy offer.cut_last(' ').0) == expected
}

const waits: List<Wait> = [:nothing, :grades(:spring), :grades(:autumn), :degree]

fn Model.add_line(
  edit self,
  placed: scenarios.Reply,
  at: Int,
  wanted: Wanted,
  deadline: Day?,
  is_replacement: Bool = false,
) {
  (id, path) = (placed.int_at("lines.{at}.id"), campus.line_path(placed, at))
  @waiting.push(Waiting { id, path, wanted, deadline, is_replacement })
  _ = @resent_to.swap_remove(wanted.to)
}

// Most are on or beside a day that decides something.
fn some_deadline(model: Model, edit rng: random.Rng, today: Day) -> Day? {
  days = [today, today + 7, Term.spring.grades_due, Term.autumn.grades_due, model.degree_due]
  (try days.get(rng.below(6))) + rng.below(3) - 1
}

fn respell(text: Str, edit rng: random.Rng) -> Text {
  match rng.below(4) {
    0 => copy text
    1 => text.upper_ascii()
    2 => text.replace("i", "İ").upper_ascii()
    else => " {text.lower_ascii().replace(" ", " \n")} "
  }
}

fn order(edit model: Model, edit rng: random.Rng, today: Day) {
  var wanted = List<(Wanted, Day?)>(), lines = List<Text>()
  for _ in 0..=rng.below(3) {
    to = Recipient.all[rng.below(3)]
    line = Wanted { to, is_transcript: rng.below(4) > 0, wait: waits[rng.below(4)] }
    send = match line.wait {
      :nothing => copy campus.now
      :grades(term) => campus.after_grades(term.id)
      :degree => campus.after_degree(model.degree_id)
    }

    name = respell(to.title, edit rng)
    if not model.spellings.has(to) { model.spellings[to] = name }
    (address, deadline) = (respell(to.address, edit rng), some_deadline(model, edit rng, today))
    day = deadline.map(date_of)
    lines.push(campus.line(name, send, line.document(), day, address))
    wanted.push((line, deadline))
  }

  placed = campus.order(model.student, lines)
  for at, (line, deadline) in wanted { model.add_line(placed, at, line, deadline) }
}

fn set_grade(edit model: Model, school: Campus, course: Course, grade: Letter?) {
  (student, letter) = (copy model.student, grade.map(letter => letter.printed()))
  grader = if course is :rome { school.history.client } else { school.math.client }
  if not model.taking.has(course) {
    expect campus.grade(grader, student, course.id, "A").status() == 404
    return
  }

  if grade == model.grades.get(course) { return }
  old_entry = model.entry(course)
  if grade is some(posted) {
    model.grades[course] = posted
  } else {
    _ = model.grades.swap_remove(course)
  }

  if old_entry.1 != "" {
    expect campus.grade(grader, student, course.id, "F").status() == 409
    corrected = campus.correct_grade(grader, student, course.id, letter)
    expect_offers(corrected, model.correct(old_entry))
  } else if letter is some(first) {
    expect campus.grade(grader, student, course.id, first).status() == 204
    model.follow_up("{course.id}")
  }
}

fn enroll_or_drop(edit model: Model, course: Course) {
  if model.taking.add(course) { return campus.enroll(model.student, course.id) }
  dropped = registrar().delete("/courses/{course.id}/students/{model.student.id}")
  expect dropped.status() == if model.grades.has(course) { 409 } else { 204 }
  if not model.grades.has(course) { _ = model.taking.swap_remove(course) }
}

// Awards the degree, renames it, and takes it back, in turn.
fn change_degree(edit model: Model) {
  title = copy model.degree else {
    expect campus.award(model.student, model.degree_id).status() == 204
    model.degree = "Bachelor of Arts"
    model.follow_up("degree")
    return
  }

  corrected = if title == "BSc" {
    model.degree = none
    campus.correct_degree(model.student, model.degree_id, "Bachelor of Arts", none)
  } else {
    model.degree = "BSc"
    campus.correct_degree(model.student, model.degree_id, "BSc", "2027-03-01")
  }

  expect_offers(corrected, model.correct(("degree", title)))
}

// A row of the list, and how many changes there had been when it was read.
data Reading { row: Needing, changes_seen: Int }

fn read_list(model: Model) -> List<Reading> {
  campus.list_replacements(model.student.client)
    .map(row => Reading { row, changes_seen: model.changes.size })
}

fn Model.recipient(self, needing: Needing) -> Recipient {
  (@issued.first_where(sent => sent.number == needing.outdated_copies[0])
    else panic("not this student's copy")).to
}

fn decline(edit model: Model, reading: Reading) {
  row = reading.row
  to = model.recipient(row)
  reply = campus.decline_offers(registrar(), row.recipient_id, row.offers_made)
  if model.outdated(to).is_empty() {
    expect reply.status() == 409 and reply.text_at("code") == "no_offer"
  } else if row.offers_made != model.offers_made[to] {
    expect reply.status() == 409 and reply.text_at("code") == "offers_changed"
  } else {
    expect reply.status() == 204
    model.declined[to] = reading.changes_seen
    for edit sent in model.issued {
      if sent.to == to { sent.close_offers(:declined) }
    }
  }
}

fn accept(edit model: Model, row: Needing, by: scenarios.TestClient) {
  to = model.recipient(row)
  wanted = model.to_order(to)
  placed = campus.accept_offers(by, row.recipient_id)

  // What would hurt: a student's record going to an address that's known to be wrong.
  expect placed.status() != 201 or not model.resent_to.has(to)
  if model.outdated(to).is_empty() {
    expect campus.is_conflict(placed, "no_offer")
  } else if model.resent_to.has(to) {
    expect campus.is_conflict(placed, "address_corrected")
  } else if wanted.is_empty() {
    expect campus.is_conflict(placed, "already_ordered")
  } else {
    expect placed.status() == 201
  }

  for at, line in wanted {
    model.add_line(placed, at, line, deadline: none, is_replacement: true)
  }
}

fn either_party(model: Model, edit rng: random.Rng) -> scenarios.TestClient {
  if rng.below(2) == 0 { model.student.client } else { registrar() }
}

fn cancel(edit model: Model, is_by_student: Bool) {
  line = model.waiting.last() else return
  client = if is_by_student { model.student.client } else { registrar() }
  is_refused = is_by_student and line.is_replacement
  expect client.delete(line.path).status() == if is_refused { 403 } else { 204 }
  if is_refused { return }
  _ = model.resent.swap_remove(line.id)
  _ = model.waiting.pop()
}

fn mail_one(edit model: Model, chosen: Issued) {
  reply = campus.mail_envelope(registrar(), chosen.envelope)
  match chosen.status {
    :mailed => expect campus.is_conflict(reply, "already_mailed")
    :void => expect campus.is_conflict(reply, "void")
    :to_mail => {
      expect reply.status() == 204
      model.mail(chosen.envelope)
    }
  }
}

fn resend(edit model: Model, lost: Issued, corrected: Recipient?) {
  reply =
    campus.resend_envelope(registrar(), lost.envelope, corrected.map(to => (to.title, to.address)))
  if lost.status is not :mailed {
    expect campus.is_conflict(reply, "not_mailed")
  } else if model.resent.values().has(lost.envelope) {
    expect campus.is_conflict(reply, "already_resent")
  } else {
    to = corrected else lost.to
    enclosed = model.issued.filter(sent => sent.envelope == lost.envelope)
    if to == lost.to {
      _ = model.lost.add(lost.envelope)
      replaced = enclosed.flat_map(sent => copy sent.replaces)
      model.make_again((number, offer) => replaced.has(number) and offer.status is :replaced)
    } else {
      model.resent_to[lost.to] = reply.int_at("lines.0.recipient.id")
    }

    if not model.spellings.has(to) { model.spellings[to] = to.title }
    for at, sent in enclosed {
      model.add_line(
        reply,
        at,
        Wanted { ..sent.line.wanted, to },
        sent.line.deadline,
        is_replacement: true,
      )
      model.resent[reply.int_at("lines.{at}.id")] = lost.envelope
    }
  }
}

// Each column says how often a kind of history takes the step.
table Step | usual: Int | around_offers: Int | slow_mail: Int {
  order    | 3          | 3                  | 5
  grade    | 5          | 8                  | 8
  degree   | 1          | 3                  | 5
  hold     | 1          | 2                  | 1
  lift     | 2          | 3                  | 4
  cancel   | 1          | 2                  | 1
  enroll   | 2          | 1                  | 2
  wait     | 1          | 0                  | 1
  look     | 1          | 2                  | 1
  answer   | 1          | 5                  | 5
  mail     | 0          | 0                  | 7
  resend   | 0          | 2                  | 3
  retitle  | 1          | 2                  | 3
}

fn take_a_step(
  edit model: Model,
  step: Step,
  edit rng: random.Rng,
  school: Campus,
  edit today: Day,
  edit titles: Titles,
) {
  match step {
    :order => order(edit model, edit rng, today)
    :grade => {
      grades: List<Letter?> = [:a, :a, :b, :b, :i, none]
      set_grade(edit model, school, Course.all[rng.below(3)], grades[rng.below(6)])
    }
    :degree => change_degree(edit model)
    :hold => model.holds.push(campus.place_hold(school.clerk, model.student))
    :lift => if model.holds.pop() is some(id) {
      _ = campus.lift_hold(school.clerk, model.student, id)
    }
    :cancel => cancel(edit model, is_by_student: rng.below(3) > 0)
    :enroll => enroll_or_drop(edit model, Course.all[rng.below(3)])
    :wait => {
      days = [1, 1, 7, 40][rng.below(4)]
      scenarios.move_clock(scenarios.day * days)
      today += days
    }
    :mail => {
      copies = if rng.below(5) == 0 { copy model.issued } else { model.unmailed() }
      mail_one(edit model, rng.choice(copies) else return)
    }
    :resend => {
      // Few copies are mailed replacements, so half of the picks are among those.
      replacing =
        model.issued.filter(sent => sent.status is :mailed and not sent.replaces.is_empty())
      copies = if replacing.is_empty() or rng.below(2) == 0 { copy model.issued } else { replacing }
      lost = rng.choice(copies) else return
      resend(edit model, lost, corrected: Recipient.all.get(rng.below(6)))
    }
    :retitle => {
      (course, title) = (Course.all[rng.below(3)], ["Rmoe", "Rome", "Roma"][rng.below(3)])
      expect campus.put_title(registrar(), course.id, title).status() == 204
      titles[course] = title
    }
    :look => model.unanswered = rng.choice(read_list(model))
    :answer => {
      reading = model.unanswered.take() else rng.choice(read_list(model)) else return
      if rng.below(3) > 0 {
        accept(edit model, reading.row, by: either_party(model, edit rng))

        // A replacement only waits under a hold, and seldom until another step cancels it.
        if not model.holds.is_empty() and rng.below(2) == 0 {
          cancel(edit model, is_by_student: rng.below(3) > 0)
        }
      } else {
        decline(edit model, reading)
      }
    }
  }
}

// ## What the server shows

// Returns the grade or the degree's title, or "" if there's none.
fn says(entries: [Entry], subject: Str) -> Text {
  copy (entries.first_where(entry => entry.0 == subject)?.1 else "")
}

// What would hurt, whatever the rules on offers say: a recipient who was told of a grade or a
// degree, whose latest copy is now wrong about it, and who isn't listed. The only excuse is a
// decline by someone who had seen its last change. If later copies were lost, the same goes for a
// grade or a degree on the latest that arrived.
fn expect_nobody_misled(model: Model, listed: [Int]) {
  for to in Recipient.all {
    unseen = model.changes[(model.declined.get(to) else 0)..]
    for is_transcript in [false, true] {
      held = model.issued.filter(sent => sent.was_mailed(to, is_transcript))
      latest = held.last() else continue
      arrived = held.last_where(sent => not model.lost.has(sent.envelope))
      for subject in unseen.filter(subject => held.any(sent => has_posted(sent.entries, subject))) {
        truth = says(model.entries(is_transcript), subject)
        expect says(latest.entries, subject) == truth or listed.has(latest.number)
        if arrived is some(sent) and has_posted(sent.entries, subject) {
          expect says(sent.entries, subject) == truth or listed.has(sent.number)
        }
      }
    }
  }
}

fn expect_outdated(model: Model) {
  rows = campus.list_replacements(model.student.client)
  expect_nobody_misled(model, listed: rows.flat_map(row => row.outdated_copies))
  expect rows.flat_map(row => row.outdated_copies).sorted()
    == model.issued.filter(sent => sent.has_offer()).map(sent => sent.number)
  for row in rows {
    to = model.recipient(row)
    expect row.recipient_name == model.name_of(to) and row.offers_made == model.offers_made[to]
    expect row.resent_to == model.resent_to.get(to)
    expect row.to_order == model.to_order(to).map(line => line.document())
  }
}

fn listed_deadlines() -> List<Threatened> {
  campus.list_deadlines().items.map(item => Threatened {
    deadline: item.line.deadline,
    line_id: item.line.id,
    student: item.student_name,
    threat: item.threat,
    departments: item.departments(),
  })
}

// All that's shown of a copy, apart from what became of its envelope.
fn copy_as_issued(reader: scenarios.TestClient, number: Int, status: Status) -> Text {
  reply = reader.get("/copies/{number}")
  expect reply.text_at("envelope_status") == status.name
  reply.body.replace("\"envelope_status\":\"{status.name}\",", "")
}

data Printed { course_id: Int? = none, grade: Text? = none, title: Text }
data PrintedContents { student_name: Text, entries: List<Printed> }
data PrintedCopy is json.Json { contents: PrintedContents, replaces: List<Int> }

fn expect_copy(model: Model, sent: Issued, body: Str) {
  PrintedCopy { contents, replaces } = json.decode<PrintedCopy>(body)
  expect contents.student_name == model.name and replaces == sent.replaces
  expect sent.titles
    == contents.entries.filter(entry => entry.course_id is not none).map(entry => entry.title)
  expect sent.entries == contents.entries.map(entry => {
    id = entry.course_id else return (copy "degree", copy entry.title)
    ("{id}", copy (entry.grade else ""))
  })
}

// Two students take the same courses, and write to the same recipients. The first `active` of them
// take the steps. If mailing isn't one of those, each envelope is mailed as soon as it's made.
fn compare_on_a_history(seed: u64, active: Int, how_often: fn(Step) -> Int) {
  steps = Step.all.flat_map(step => List.filled(how_often(step), step))
  with_campus(school => {
    autumn = campus.new_term("Autumn 2027", date_of(Term.autumn.grades_due))
    expect Term.all.map(term => term.id) == [school.spring, autumn]
    logic = campus.new_course(autumn, school.math, "LOGIC")
    expect Course.all.map(course => course.id) == [school.algebra, school.rome, logic]
    bo = campus.new_person("Bo", "student")
    bos_degree = campus.new_degree(bo, "Bachelor of Arts", expected_on: date_of(40))
    var models = [
      Model { name: "Ann", student: school.ann, degree_id: school.degree, degree_due: 101 },
      Model { name: "Bo", student: bo, degree_id: bos_degree, degree_due: 40 },
    ]
    for model in models {
      for course in Course.all { campus.enroll(model.student, course.id) }
    }

    var totals = Totals {}, rng = random.new(seed), bodies = List<Text>(), today = 0
    var titles: Titles =
      Map.of(Course.all, course => (course, "All about {course.name.upper_ascii()}"))
    for _ in 0..100 {
      edit model = models[rng.below(active)]
      take_a_step(
        edit model,
        steps[rng.below(steps.size)],
        edit rng,
        school,
        edit today,
        edit titles,
      )
      model.forget_what_is_true_again()
      model.void(model.unmailed().filter(sent => not model.is_ready(sent.line.wanted.wait)))
      mail = campus.envelopes_made(since: totals.envelopes)
      expect mail == model.send_what_is_ready(edit totals, titles)
      while bodies.size < totals.copies {
        bodies.push(copy_as_issued(registrar(), bodies.size + 1, :to_mail))
      }

      while not steps.has(:mail) and model.unmailed().first() is some(made) {
        mail_one(edit model, made)
      }

      for either in models { expect_outdated(either) }
      expect listed_deadlines() == models
        .flat_map(either => either.threatened(today))
        .sorted_by(line => (line.deadline[..], line.line_id))
    }

    for model in models {
      for sent in model.issued {
        body = copy_as_issued(model.student.client, sent.number, sent.status)
        expect body == bodies[sent.number - 1]
        expect_copy(model, sent, body)
      }
    }
  })
}

test "the server agrees with a plain version" (seed: u64) {
  set_time_limit(5m)
  compare_on_a_history(seed, active: 2, step => step.usual)
}

test "the server agrees with a plain version when corrections and answers pile up" (seed: u64) {
  set_time_limit(5m)
  compare_on_a_history(seed, active: 1, step => step.around_offers)
}

test "the server agrees with a plain version when envelopes wait in the mail room" (seed: u64) {
  set_time_limit(5m)
  compare_on_a_history(seed, active: if seed % 3 == 2 { 2 } else { 1 }, step => step.slow_mail)
}
