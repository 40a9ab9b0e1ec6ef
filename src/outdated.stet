// Decides which sent copies a correction or a posting makes outdated.
import json { Json }
import ./contents { Entry }
import ./record { Record }
import ./release { Document }

pub data SentCopy { number: Int, recipient_id: Int, document: Document, entries: List<Entry> }

// A replacement for one copy, offered to its recipient.
pub data Offer { copy_number: Int, recipient_id: Int, document: Document }

pub fn offers(old_entry: Entry, sent: [SentCopy]) -> List<Offer> {
  // Every copy with the old entry has an offer, and every offer is for such a copy.
  claim every held in sent {
    if held.entries.has(old_entry) {
      any offer in result { is_for(offer, held) }
    }
  }

  claim every offer in result {
    any held in sent { is_for(offer, held) and held.entries.has(old_entry) }
  }

  // No copy gets two.
  claim result.size == sent.count(held => held.entries.has(old_entry))

  // What would hurt: telling a recipient about an entry that they never saw, or leaving one
  // that did see it untold.
  claim every recipient_id: Int {
    (any offer in result { offer.recipient_id == recipient_id }) == any held in sent {
      held.recipient_id == recipient_id and held.entries.has(old_entry)
    }
  }

  sent.filter(held => held.entries.has(old_entry)).map(offer_for)
}

fn offer_for(held: SentCopy) -> Offer {
  Offer { copy_number: held.number, recipient_id: held.recipient_id, document: held.document }
}

spec fn is_for(offer: Offer, held: SentCopy) -> Bool {
  offer.copy_number == held.number
    and offer.recipient_id == held.recipient_id
    and offer.document == held.document
}

// What's posted: a course's grade, or a degree. Its JSON is a part of each entry about it.
pub type Subject = grade(Int) | degree(Int)

pub Subject is Json {
  grade as "course_id"
  degree as "degree_id"
}

// Any grade for the course counts, and the degree under any title or day.
fn shows(held: SentCopy, subject: Subject) -> Bool {
  held.entries.any(entry => match entry {
    :course(course) => subject == :grade(course.course_id) and course.grade is not none
    :degree(degree) => subject == :degree(degree.degree_id)
  })
}

fn supersedes(later: SentCopy, earlier: SentCopy) -> Bool {
  later.number > earlier.number
    and later.recipient_id == earlier.recipient_id
    and later.document == earlier.document
}

// Returns the offers to make when `subject` goes from missing to posted.
pub fn follow_ups(subject: Subject, sent: [SentCopy]) -> List<Offer> {
  // Just the copies that need one get a follow-up, and each gets one.
  claim every held in sent {
    if needs_follow_up(held, subject, sent) {
      any offer in result { is_for(offer, held) }
    }
  }

  claim every offer in result {
    any held in sent { is_for(offer, held) and needs_follow_up(held, subject, sent) }
  }

  claim result.size == sent.count(held => needs_follow_up(held, subject, sent))

  // What would hurt: telling a recipient about a grade or a degree that they were never sent.
  claim every offer in result {
    any held in sent {
      held.recipient_id == offer.recipient_id and has_posted(held, subject)
    }
  }

  sent
    .filter(held => {
      not shows(held, subject)
        and not sent.any(other => supersedes(other, held))
        and sent.any(other => supersedes(held, other) and shows(other, subject))
    })
    .map(offer_for)
}

spec fn has_posted(held: SentCopy, subject: Subject) -> Bool {
  match subject {
    :grade(id) => any entry in held.entries {
      entry is :course(course) and course.course_id == id and course.grade is not none
    }
    :degree(id) => any entry in held.entries { entry is :degree(degree) and degree.degree_id == id }
  }
}

// It's the recipient's latest copy of its document, and lacks what another of those showed.
spec fn needs_follow_up(held: SentCopy, subject: Subject, sent: [SentCopy]) -> Bool {
  not has_posted(held, subject)
    and (every other in sent {
      if other.recipient_id == held.recipient_id and other.document == held.document {
        other.number <= held.number
      }
    })
    and any other in sent {
      other.recipient_id == held.recipient_id
        and other.document == held.document
        and other.number < held.number
        and has_posted(other, subject)
    }
}
