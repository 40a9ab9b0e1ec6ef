// Compares what the server shows with the plain version, and looks for harm that must never happen.
import json
import server/scenarios { Reply, TestClient }
import ../campus
import ./plain { Entry, Issued, Model, Recipient, Status, Threatened, has_posted }

// ## Harm

// What would hurt, whatever the rules on voiding say: mailing a copy early, twice or with an entry
// that's wrong, or as the replacement for a grade or degree that it doesn't have.
pub fn expect_harmless(model: Model, fresh: Issued) {
  expect model.is_ready(fresh.line.wanted.wait)
  expect not model.issued.any(sent => sent.status is :mailed and sent.line.id == fresh.line.id)
  current = model.entries(fresh.is_transcript)
  expect fresh.entries.all(entry => entry.1 == "" or current.has(entry))
  for replaced in model.issued.filter(sent => fresh.replaces.has(sent.number)) {
    expect current.all(entry => {
      entry.1 == "" or fresh.entries.has(entry) or not has_posted(replaced.entries, entry.0)
    })
  }
}

// Returns the grade or the degree's title, or "" if there's none.
fn says(entries: [Entry], subject: Str) -> Text {
  copy (entries.first_where(entry => entry.0 == subject)?.1 else "")
}

// What would hurt, whatever the rules on offers say: a recipient who was told of a grade or a
// degree, whose latest copy is now wrong about it, and who isn't listed. The only excuse is a
// decline by someone who had seen its last change. If later copies were lost, the same goes for a
// grade or a degree on the latest that arrived.
fn expect_nobody_misled(model: Model, listed: [Int]) {
  for to in Recipient.all {
    unseen = model.changes[(model.declined.get(to) else 0)..]
    for is_transcript in [false, true] {
      held = model.issued.filter(sent => sent.was_mailed(to, is_transcript))
      latest = held.last() else continue
      arrived = held.last_where(sent => not model.lost.has(sent.envelope))
      for subject in unseen.filter(subject => held.any(sent => has_posted(sent.entries, subject))) {
        truth = says(model.entries(is_transcript), subject)
        expect says(latest.entries, subject) == truth or listed.has(latest.number)
        if arrived is some(sent) and has_posted(sent.entries, subject) {
          expect says(sent.entries, subject) == truth or listed.has(sent.number)
        }
      }
    }
  }
}

// ## Replies

pub fn expect_offers(corrected: Reply, expected: List<Text>) {
  expect campus.offers_of(corrected).map(offer => copy offer.cut_last(' ').0) == expected
}

pub fn expect_outdated(model: Model, student: TestClient) {
  rows = campus.list_replacements(student)
  expect_nobody_misled(model, listed: rows.flat_map(row => row.outdated_copies))
  expect rows.flat_map(row => row.outdated_copies).sorted()
    == model.issued.filter(sent => sent.has_offer()).map(sent => sent.number)
  for row in rows {
    to = model.recipient_of(row.outdated_copies[0])
    expect row.recipient_name == model.name_of(to) and row.offers_made == model.offers_made[to]
    expect row.resent_to == model.resent_to.get(to)
    expect row.to_order == model.to_order(to).map(line => line.document())
  }
}

pub fn expect_deadlines(threatened: [Threatened]) {
  listed = campus.list_deadlines().items.map(item => Threatened {
    deadline: item.line.deadline,
    line_id: item.line.id,
    student: item.student_name,
    threat: item.threat,
    departments: item.departments(),
  })

  expect listed == threatened.sorted_by(line => (line.deadline[..], line.line_id))
}

// All that's shown of a copy, apart from what became of its envelope.
pub fn copy_as_issued(reader: TestClient, number: Int, status: Status) -> Text {
  reply = reader.get("/copies/{number}")
  expect reply.text_at("envelope_status") == status.name
  reply.body.replace("\"envelope_status\":\"{status.name}\",", "")
}

data Printed { course_id: Int? = none, grade: Text? = none, title: Text }
data PrintedContents { student_name: Text, entries: List<Printed> }
data PrintedCopy is json.Json { contents: PrintedContents, replaces: List<Int> }

pub fn expect_copy(model: Model, sent: Issued, body: Str) {
  PrintedCopy { contents, replaces } = json.decode<PrintedCopy>(body)
  expect contents.student_name == model.name and replaces == sent.replaces
  expect sent.titles
    == contents.entries.filter(entry => entry.course_id is not none).map(entry => entry.title)
  expect sent.entries == contents.entries.map(entry => {
    id = entry.course_id else return (copy "degree", copy entry.title)
    ("{id}", copy (entry.grade else ""))
  })
}
