// A plain version of the spec. It calls none of the server's code, and sends no request.
import time { Date }

// Two share a name, and two an address.
pub table Recipient | title: Str | address: Str {
  yale              | "Yale Law" | "1 Main St"
  annex             | "Yale Law" | "2 Elm St"
  duke              | "Duke Law" | "1 Main St"
}

// Days are counted from the scene's first.
pub type Day = Int

pub table Term | id: Int | grades_due: Day {
  spring       | 1       | 80
  autumn       | 2       | 120
}

pub type Wait = nothing | grades(Term) | degree
pub type Letter = a | b | i

// These are in the order that a transcript has.
pub table Course | id: Int | term: Term | department: Str {
  algebra        | 1       | :spring    | "Mathematics"
  rome           | 2       | :spring    | "History"
  logic          | 3       | :autumn    | "Mathematics"
}

// Each course's title, as it is now.
pub type Titles = Map<Course, Text>

pub fn date_of(day: Day) -> Text {
  date = Date { year: 2027, month: 3, day: 1 }.plus_days(day) else panic("too far off")
  "{date}"
}

pub data Wanted { to: Recipient, is_transcript: Bool, wait: Wait }

pub fn Wanted.document(self) -> Text {
  if @is_transcript { "transcript" } else { "degree_verification" }
}

pub data Waiting { id: Int, order_id: Int, wanted: Wanted, deadline: Day?, is_replacement: Bool }

// An entry is a course's id or "degree", and then its grade or title.
pub type Entry = (Text, Text)

pub type Status = to_mail | mailed | void

pub type Answer = open | replaced | withdrawn | declined

// `subject` is a course's id or "degree". A follow-up has no `old_entry`.
pub data Offer { subject: Text, old_entry: Entry? = none, status: Answer = :open }

fn Offer.would_be_withdrawn(self, current: [Entry]) -> Bool {
  if @old_entry is some(entry) { current.has(entry) } else { not has_posted(current, @subject) }
}

pub data Issued {
  number: Int,
  line: Waiting,
  envelope: Int,
  status: Status = :to_mail,
  to: Recipient,
  is_transcript: Bool,
  entries: List<Entry>,
  titles: List<Text>,  // Those of its courses, which only matter to how it's printed.
  replaces: List<Int>,
  offers: List<Offer> = [],
}

pub fn Issued.was_mailed(self, to: Recipient, is_transcript: Bool) -> Bool {
  @status is :mailed and @to == to and @is_transcript == is_transcript
}

pub fn Issued.has_offer(self) -> Bool { @offers.any(offer => offer.status is :open) }

fn Issued.close_offers(edit self, answer: Answer) {
  for edit offer in @offers {
    if offer.status is :open { offer.status = answer }
  }
}

pub fn has_posted(entries: [Entry], subject: Str) -> Bool {
  entries.any(entry => entry.0 == subject and entry.1 != "")
}

// How many have been made.
pub data Totals { envelopes: Int = 0, copies: Int = 0 }

// ## One student

// One student's record, lines and copies.
pub data Model {
  name: Text,
  degree_due: Day,
  taking: Set<Course> = Set.of(Course.all),
  grades: Map<Course, Letter> = Map(),
  degree: Text? = none,  // Its title, while it's awarded.
  holds: List<Int> = [],
  waiting: List<Waiting> = [],
  issued: List<Issued> = [],
  spellings: Map<Recipient, Text> = Map(),  // The first of each name.
  offers_made: Map<Recipient, Int> = Map(),
  resent: Map<Int, Int> = Map(),  // The lost envelope of each resent line, until that's canceled.
  lost: Set<Int> = Set(),  // The envelopes that were resent to their own recipients.
  resent_to: Map<Recipient, Int> = Map(),  // The new id for each address that stands corrected.
  changes: List<Text> = [],  // What each posting or correction was about, in order.
  declined: Map<Recipient, Int> = Map(),  // How many of those the latest decline had seen.
}

pub fn Letter.printed(self) -> Text { @name.upper_ascii() }

pub fn Model.entry(self, course: Course) -> Entry {
  ("{course.id}", @grades.get(course).map(letter => letter.printed()) else "")
}

fn Model.courses(self) -> List<Course> { Course.all.filter(course => @taking.has(course)) }
pub fn Model.name_of(self, to: Recipient) -> Text { @spellings.get(to) else panic("never ordered") }

fn Model.unfinished(self, term: Term) -> List<Course> {
  @courses().filter(course => course.term == term and @grades.get(course) is none | some(:i))
}

pub fn Model.entries(self, is_transcript: Bool) -> List<Entry> {
  var entries = @courses().filter(_ => is_transcript).map(course => @entry(course))
  if @degree is some(title) { entries.push(("degree", title)) }
  entries
}

pub fn Model.is_ready(self, wait: Wait) -> Bool { @holds.is_empty() and @has_results(wait) }

fn Model.has_results(self, wait: Wait) -> Bool {
  match wait {
    :nothing => true
    :grades(term) => @courses().any(course => course.term == term) and @unfinished(term).is_empty()
    :degree => @degree is not none
  }
}

// ## Lines and envelopes

pub fn Model.add_line(edit self, line: Waiting) {
  @waiting.push(line)
  _ = @resent_to.swap_remove(line.wanted.to)
}

pub fn Model.cancel_last_line(edit self) {
  line = @waiting.pop() else return
  _ = @resent.swap_remove(line.id)
}

pub fn Model.unmailed(self) -> List<Issued> { @issued.filter(sent => sent.status is :to_mail) }

pub fn Model.enclosed_in(self, envelope: Int) -> List<Issued> {
  @issued.filter(sent => sent.envelope == envelope)
}

pub fn Model.recipient_of(self, copy_number: Int) -> Recipient {
  (@issued.first_where(sent => sent.number == copy_number) else panic("not this student's copy")).to
}

// Voids the envelope of each of these copies.
fn Model.void(edit self, spoiled: [Issued]) {
  for edit sent in @issued {
    if spoiled.any(other => other.envelope == sent.envelope) {
      sent.status = :void
      @waiting.push(sent.line)
    }
  }

  @waiting.sort_by(line => line.id)
}

// Returns the new envelopes, in the form that `campus.envelopes_made` has.
fn Model.send_what_is_ready(edit self, edit totals: Totals, titles: Titles) -> List<Text> {
  ready = @waiting.filter(line => @is_ready(line.wanted.wait))
  @waiting = @waiting.filter(line => not @is_ready(line.wanted.wait))
  var recipients = List<Recipient>(), mail = List<Text>()
  for line in ready { recipients.push_unique(line.wanted.to) }
  for to in recipients {
    var envelope = "{@name_of(to)}:"
    totals.envelopes += 1
    for line in ready.filter(line => line.wanted.to == to) {
      is_transcript = line.wanted.is_transcript
      totals.copies += 1
      @issued.push(Issued {
        number: totals.copies,
        line,
        envelope: totals.envelopes,
        to,
        is_transcript,
        entries: @entries(is_transcript),
        titles: @courses().filter(_ => is_transcript).map(course => titles[course]),
        replaces: @outdated_numbers(line.wanted),
      })

      envelope.add(" {totals.copies}")
    }

    mail.push(envelope)
  }

  mail
}

pub fn Model.mail(edit self, envelope: Int) {
  enclosed = @enclosed_in(envelope)
  for edit sent in @issued {
    if sent.envelope == envelope { sent.status = :mailed }
    if enclosed.any(fresh => fresh.replaces.has(sent.number)) { sent.close_offers(:replaced) }
  }
}

// ## Offers

fn Model.make_again(edit self, is_chosen: fn(Int, Offer) -> Bool) {
  current = @entries(is_transcript: true)
  for edit sent in @issued {
    for edit offer in sent.offers {
      if not is_chosen(sent.number, offer) or offer.would_be_withdrawn(current) { continue }
      offer.status = :open
      @offers_made.increment(sent.to)
    }
  }
}

// The record has just changed.
fn Model.note_change(edit self, subject: Str) {
  @changes.push(subject)
  @make_again((_, offer) => offer.subject == subject and offer.status is :open | :declined)
}

// Returns the recipient and the number of each mailed copy that has the old entry.
pub fn Model.correct(edit self, old_entry: Entry) -> List<Text> {
  @note_change(old_entry.0)
  @void(@unmailed().filter(sent => sent.entries.has(old_entry)))
  var offered = List<Text>()
  for at in 0..@issued.size {
    if @issued[at].status is not :mailed or not @issued[at].entries.has(old_entry) { continue }
    @issued[at].offers.push(Offer { subject: old_entry.0, old_entry })
    @offers_made.increment(@issued[at].to)
    offered.push("{@name_of(@issued[at].to)} {@issued[at].number}")
  }

  offered
}

// A course with no grade has got one, or the degree has been awarded.
pub fn Model.follow_up(edit self, subject: Str) {
  @note_change(subject)
  @void(@unmailed().filter(fresh => {
    not has_posted(fresh.entries, subject) and @issued.any(sent => {
      sent.was_mailed(fresh.to, fresh.is_transcript) and has_posted(sent.entries, subject)
    })
  }))

  for to in Recipient.all {
    for kind in [false, true] {
      at = @issued.find_last_where(sent => sent.was_mailed(to, kind)) else continue
      was_told =
        @issued[..at].any(sent => sent.was_mailed(to, kind) and has_posted(sent.entries, subject))
      if was_told and not has_posted(@issued[at].entries, subject) {
        @issued[at].offers.push(Offer { subject })
        @offers_made.increment(to)
      }
    }
  }
}

// An envelope is being resent to its own recipient.
pub fn Model.lose(edit self, envelope: Int) {
  _ = @lost.add(envelope)
  replaced = @enclosed_in(envelope).flat_map(sent => copy sent.replaces)
  @make_again((number, offer) => replaced.has(number) and offer.status is :replaced)
}

pub fn Model.decline(edit self, to: Recipient, changes_seen: Int) {
  @declined[to] = changes_seen
  for edit sent in @issued {
    if sent.to == to { sent.close_offers(:declined) }
  }
}

pub fn Model.outdated(self, to: Recipient) -> List<Issued> {
  @issued.filter(sent => sent.to == to and sent.has_offer())
}

fn Model.outdated_numbers(self, like: Wanted) -> List<Int> {
  @outdated(like.to)
    .filter(sent => sent.is_transcript == like.is_transcript)
    .map(sent => sent.number)
}

pub fn Model.to_order(self, to: Recipient) -> List<Wanted> {
  [false, true].map(is_transcript => Wanted { to, is_transcript, wait: :nothing }).filter(line => {
    numbers = @outdated_numbers(line)
    not numbers.is_empty()
      and not @resent_to.has(to)
      and not @waiting.any(other => other.wanted == line)
      and not @unmailed().any(fresh => numbers.all(number => fresh.replaces.has(number)))
  })
}

fn Model.forget_what_is_true_again(edit self) {
  current = @entries(is_transcript: true)
  for edit sent in @issued {
    for edit offer in sent.offers {
      if offer.status is :open and offer.would_be_withdrawn(current) { offer.status = :withdrawn }
    }
  }
}

// This follows every step. It returns the new envelopes, as `send_what_is_ready` does.
pub fn Model.settle(edit self, edit totals: Totals, titles: Titles) -> List<Text> {
  @forget_what_is_true_again()
  @void(@unmailed().filter(sent => not @is_ready(sent.line.wanted.wait)))
  @send_what_is_ready(edit totals, titles)
}

// ## Deadlines

// A threatened line, with the departments whose grades it lacks.
pub data Threatened {
  deadline: Text,
  line_id: Int,
  student: Text,
  threat: Text,
  departments: List<Text>,
}

fn Model.expected_day(self, wait: Wait) -> Day? {
  if @has_results(wait) { return none }
  match wait {
    :nothing => none
    :grades(term) => term.grades_due
    :degree => @degree_due
  }
}

pub fn Model.threatened(self, today: Day) -> List<Threatened> {
  (@waiting + @unmailed().map(sent => sent.line)).filter_map(line => {
    wait: Wait = if @waiting.has(line) { line.wanted.wait } else { :nothing }
    (deadline, expected) = (try line.deadline, @expected_day(wait))
    threat = if deadline < today {
      "overdue"
    } else if expected is some(day) and day > deadline {
      "expected_too_late"
    } else if deadline <= today + 7 {
      "near"
    } else if expected is some(day) and day < today {
      "running_late"
    } else {
      return none
    }

    missing: List<Course> = if wait is :grades(term) { @unfinished(term) } else { [] }
    departments = missing.map(course => copy course.department)
    Threatened {
      deadline: date_of(deadline),
      line_id: line.id,
      student: @name,
      threat,
      departments,
    }
  })
}
