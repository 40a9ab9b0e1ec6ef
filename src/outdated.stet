// Decides which copies a correction or a posting makes outdated. One that was mailed gets an offer,
// and one that's still in the mail room has its envelope voided.
import json { Json }
import ./contents { Entry }
import ./envelopes
import ./record { Record }
import ./release { Document }

pub data IssuedCopy {
  number: Int,
  envelope_number: Int,
  status: envelopes.Status,
  recipient_id: Int,
  document: Document,
  entries: List<Entry>,
}

// A replacement for one copy, offered to its recipient.
pub data Offer { copy_number: Int, recipient_id: Int, document: Document }

// A course's title may have been fixed between the two, so it isn't compared. A degree's title only
// changes by a correction.
pub fn has_entry(entries: [Entry], wanted: Entry) -> Bool {
  claim result == includes(entries, wanted)

  :course(graded) = wanted else return entries.has(wanted)
  entries.any(entry => {
    entry is :course(course)
      and course.course_id == graded.course_id
      and course.grade == graded.grade
  })
}

spec fn includes(entries: [Entry], wanted: Entry) -> Bool {
  any entry in entries {
    match wanted {
      :course(graded) => entry is :course(course)
        and (course.course_id, course.grade) == (graded.course_id, graded.grade)
      :degree(_) => entry == wanted
    }
  }
}

pub fn offers(old_entry: Entry, issued: [IssuedCopy]) -> List<Offer> {
  // Every mailed copy with the old entry has an offer, and every offer is for such a copy.
  claim every held in issued {
    if was_mailed_with(held, old_entry) {
      any offer in result { is_for(offer, held) }
    }
  }

  claim every offer in result {
    any held in issued { is_for(offer, held) and was_mailed_with(held, old_entry) }
  }

  // No copy gets two.
  claim result.size == issued.count(held => was_mailed_with(held, old_entry))

  // What would hurt: telling a recipient about an entry that they never saw, or leaving one
  // that did see it untold.
  claim every recipient_id: Int {
    (any offer in result { offer.recipient_id == recipient_id }) == any held in issued {
      held.recipient_id == recipient_id and was_mailed_with(held, old_entry)
    }
  }

  issued
    .filter(held => held.status is :mailed and has_entry(held.entries, old_entry))
    .map(offer_for)
}

spec fn was_mailed_with(held: IssuedCopy, entry: Entry) -> Bool {
  held.status is :mailed and includes(held.entries, entry)
}

// Returns the numbers of the envelopes that a correction voids.
pub fn voided_by_correction(old_entry: Entry, issued: [IssuedCopy]) -> List<Int> {
  claim every number: Int {
    result.has(number) == any held in issued {
      held.envelope_number == number
        and held.status is :to_mail
        and includes(held.entries, old_entry)
    }
  }

  // What would hurt: a copy with the old entry that's neither stopped nor offered a replacement.
  claim every held in issued {
    if includes(held.entries, old_entry) and held.status is not :void {
      result.has(held.envelope_number)
        or any offer in offers(old_entry, issued) { is_for(offer, held) }
    }
  }

  issued
    .filter(held => held.status is :to_mail and has_entry(held.entries, old_entry))
    .map(held => held.envelope_number)
}

fn offer_for(held: IssuedCopy) -> Offer {
  Offer { copy_number: held.number, recipient_id: held.recipient_id, document: held.document }
}

spec fn is_for(offer: Offer, held: IssuedCopy) -> Bool {
  offer.copy_number == held.number
    and offer.recipient_id == held.recipient_id
    and offer.document == held.document
}

// What's posted: a course's grade, or a degree. Its JSON is a part of each entry about it.
pub type Subject = grade(Int) | degree(Int)

pub Subject is Json {
  grade as "course_id"
  degree as "degree_id"
}

pub fn subject_of(entry: Entry) -> Subject {
  match entry {
    :course(course) => :grade(course.course_id)
    :degree(degree) => :degree(degree.degree_id)
  }
}

// Any grade for the course counts, and the degree under any title or day.
fn shows(held: IssuedCopy, subject: Subject) -> Bool {
  held.entries.any(entry => match entry {
    :course(course) => subject == :grade(course.course_id) and course.grade is not none
    :degree(degree) => subject == :degree(degree.degree_id)
  })
}

fn is_like(one: IssuedCopy, other: IssuedCopy) -> Bool {
  one.recipient_id == other.recipient_id and one.document == other.document
}

fn supersedes(later: IssuedCopy, earlier: IssuedCopy) -> Bool {
  later.number > earlier.number
    and later.status is :mailed
    and earlier.status is :mailed
    and is_like(later, earlier)
}

// Returns the offers to make when `subject` goes from missing to posted.
pub fn follow_ups(subject: Subject, issued: [IssuedCopy]) -> List<Offer> {
  // Just the copies that need one get a follow-up, and each gets one.
  claim every held in issued {
    if needs_follow_up(held, subject, issued) {
      any offer in result { is_for(offer, held) }
    }
  }

  claim every offer in result {
    any held in issued {
      is_for(offer, held) and needs_follow_up(held, subject, issued)
    }
  }

  claim result.size == issued.count(held => needs_follow_up(held, subject, issued))

  // What would hurt: telling a recipient about a grade or a degree that they were never sent.
  claim every offer in result {
    any held in issued {
      held.status is :mailed
        and held.recipient_id == offer.recipient_id
        and has_posted(held, subject)
    }
  }

  issued
    .filter(held => {
      not shows(held, subject)
        and not issued.any(other => supersedes(other, held))
        and issued.any(other => supersedes(held, other) and shows(other, subject))
    })
    .map(offer_for)
}

// Returns the numbers of the envelopes to void when `subject` goes from missing to posted.
pub fn voided_by_posting(subject: Subject, issued: [IssuedCopy]) -> List<Int> {
  claim every number: Int {
    result.has(number) == any held in issued {
      held.envelope_number == number
        and held.status is :to_mail
        and not has_posted(held, subject)
        and any other in issued { was_mailed_like(other, held) and has_posted(other, subject) }
    }
  }

  issued
    .filter(held => {
      held.status is :to_mail
        and not shows(held, subject)
        and issued.any(
          other => other.status is :mailed and is_like(other, held) and shows(other, subject)
        )
    })
    .map(held => held.envelope_number)
}

spec fn has_posted(held: IssuedCopy, subject: Subject) -> Bool {
  match subject {
    :grade(id) => any entry in held.entries {
      entry is :course(course) and course.course_id == id and course.grade is not none
    }
    :degree(id) => any entry in held.entries { entry is :degree(degree) and degree.degree_id == id }
  }
}

spec fn was_mailed_like(other: IssuedCopy, held: IssuedCopy) -> Bool {
  other.status is :mailed
    and other.recipient_id == held.recipient_id
    and other.document == held.document
}

// It's the recipient's latest mailed copy of its document, and lacks what another of those showed.
spec fn needs_follow_up(held: IssuedCopy, subject: Subject, issued: [IssuedCopy]) -> Bool {
  held.status is :mailed
    and not has_posted(held, subject)
    and (every other in issued {
      if was_mailed_like(other, held) { other.number <= held.number }
    })
    and any other in issued {
      was_mailed_like(other, held) and other.number < held.number and has_posted(other, subject)
    }
}
