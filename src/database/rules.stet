// Every rule that the database checks today, apart from the keys and constraints in tables.stet.
// Each is checked at the commit, whichever route or program made the change. There, `now()` is when
// the transaction began, so a row that bears that time was written along with the change.
//
// Never edit a rule that has run. To change one, move it to history.stet, add one here under a new
// name, and add two steps to database.stet: the new rule, and a drop of the old.
import server/db_rules

// ## What copies quote only changes by a correction, apart from a course's title

pub const account_keeps_name_and_role = db_rules.on_update(
  "account_keeps_name_and_role",
  "account",
  "new.name = old.name and new.role = old.role",
)

pub const term_keeps_its_name =
  db_rules.on_update("term_keeps_its_name", "term", "new.name = old.name")

pub const course_changes_only_title = db_rules.on_update(
  "course_changes_only_title",
  "course",
  """
    (new.id, new.term_id, new.department_id, new.code)
      = (old.id, old.term_id, old.department_id, old.code)
    """,
)

pub const posted_grade_is_kept =
  db_rules.on_delete("posted_grade_is_kept", "enrollment", "old.grade is null")

// A grade is stored by its name, such as b_plus or pass, and printed as B+ or P. Without the
// collation, a Turkish database would print an incomplete as İ.
pub const grade_changes_by_correction = db_rules.on_update(
  "grade_changes_by_correction",
  "enrollment",
  """
    (new.student_id, new.course_id) = (old.student_id, old.course_id) and (
      old.grade is null or new.grade = old.grade or exists (
        select 1 from correction
        join course on course.id = old.course_id join term on term.id = course.term_id
        where correction.student_id = old.student_id and correction.made_at = now()
          and correction.old_entry = jsonb_build_object(
            'type', 'course', 'course_id', course.id, 'term', term.name, 'code', course.code,
            'title', course.title, 'grade', upper(left(old.grade, 1) collate "C")
              || case split_part(old.grade, '_', 2) when 'plus' then '+' when 'minus' then '-' else '' end)
          and correction.new_entry = correction.old_entry || jsonb_build_object(
            'grade', upper(left(new.grade, 1) collate "C")
              || case split_part(new.grade, '_', 2) when 'plus' then '+' when 'minus' then '-' else '' end)))
    """,
)

pub const awarded_degree_is_kept =
  db_rules.on_delete("awarded_degree_is_kept", "degree", "old.awarded_on is null")

pub const award_changes_by_correction = db_rules.on_update(
  "award_changes_by_correction",
  "degree",
  """
    (new.student_id, new.id) = (old.student_id, old.id) and (
      old.awarded_on is null or (new.title, new.awarded_on) = (old.title, old.awarded_on) or exists (
        select 1 from correction
        where student_id = old.student_id and made_at = now()
          and old_entry = jsonb_build_object(
            'type', 'degree', 'degree_id', old.id, 'title', old.title, 'awarded_on', old.awarded_on)
          and new_entry is not distinct from case when new.awarded_on is not null then
            old_entry || jsonb_build_object('title', new.title, 'awarded_on', new.awarded_on) end))
    """,
)

// ## A line goes out as it was ordered, in the commit that makes it ready

pub const recipient_stays_as_it_is =
  db_rules.on_update("recipient_stays_as_it_is", "recipient", "false")

pub const line_is_kept = db_rules.on_delete("line_is_kept", "line", "false")

pub const line_begins_waiting =
  db_rules.on_insert("line_begins_waiting", "line", "new.status = 'waiting'")

pub const line_stays_as_ordered = db_rules.on_update(
  "line_stays_as_ordered",
  "line",
  """
    (new.order_id, new.recipient_id, new.document, new.term_id, new.degree_id) is not distinct from
      (old.order_id, old.recipient_id, old.document, old.term_id, old.degree_id)
    """,
)

// A released line waits again if its envelope is voided, but a canceled one never changes.
pub const line_is_settled_or_waits_again = db_rules.on_update(
  "line_is_settled_or_waits_again",
  "line",
  "old.status = 'waiting' or old.status = 'released' and new.status = 'waiting'",
)

pub const ready_line_goes_out = db_rules.always(
  "ready_line_goes_out",
  "line",
  """
    status <> 'waiting'
      or exists (
        select 1 from enrollment join course on course.id = enrollment.course_id
        where enrollment.student_id = line.student_id and course.term_id = line.term_id
          and (enrollment.grade is null or enrollment.grade = 'incomplete'))
      or exists (
        select 1 from degree
        where student_id = line.student_id and id = line.degree_id and awarded_on is null)
      or exists (select 1 from hold where student_id = line.student_id and lifted_at is null)
      or term_id is not null and not exists (
        select 1 from enrollment join course on course.id = enrollment.course_id
        where enrollment.student_id = line.student_id and course.term_id = line.term_id)
    """,
)

pub const released_line_has_copy = db_rules.on_update(
  "released_line_has_copy",
  "line",
  """
    new.status <> 'released' or exists (
      select 1 from issued_copy where student_id = new.student_id and line_id = new.id)
    """,
)

// A line may have several copies, but only one that isn't void, and only while it's released.
pub const line_has_one_live_copy = db_rules.always(
  "line_has_one_live_copy",
  "line",
  """
    (status = 'released')::int = (
      select count(*) from issued_copy join envelope on envelope.number = issued_copy.envelope_number
      where issued_copy.line_id = line.id and envelope.status <> 'void')
    """,
)

// ## A copy isn't issued early, and never changes

pub const copy_is_kept = db_rules.on_delete("copy_is_kept", "issued_copy", "false")

pub const copy_never_changes = db_rules.on_update("copy_never_changes", "issued_copy", "false")

pub const copy_is_as_ordered = db_rules.on_insert(
  "copy_is_as_ordered",
  "issued_copy",
  """
    exists (
      select 1 from line
      where student_id = new.student_id and id = new.line_id and status = 'released'
        and recipient_id = new.recipient_id and document = new.document)
    """,
)

pub const copy_waits_for_holds = db_rules.on_insert(
  "copy_waits_for_holds",
  "issued_copy",
  "not exists (select 1 from hold where student_id = new.student_id and lifted_at is null)",
)

pub const copy_waits_for_grades = db_rules.on_insert(
  "copy_waits_for_grades",
  "issued_copy",
  """
    not exists (
      select 1 from line
      join enrollment on enrollment.student_id = line.student_id
      join course on course.id = enrollment.course_id and course.term_id = line.term_id
      where line.id = new.line_id and (enrollment.grade is null or enrollment.grade = 'incomplete'))
    """,
)

pub const copy_waits_for_degree = db_rules.on_insert(
  "copy_waits_for_degree",
  "issued_copy",
  """
    not exists (
      select 1 from line join degree on degree.id = line.degree_id
      where line.id = new.line_id and degree.awarded_on is null)
    """,
)

// ## An envelope is mailed or voided once, and isn't mailed early

pub const envelope_is_settled_once = db_rules.on_update(
  "envelope_is_settled_once",
  "envelope",
  """
    old.status = 'to_mail' and (new.number, new.student_id, new.recipient_id, new.sent_at)
      = (old.number, old.student_id, old.recipient_id, old.sent_at)
    """,
)

pub const mailing_waits_for_holds = db_rules.on_update(
  "mailing_waits_for_holds",
  "envelope",
  """
    new.status <> 'mailed'
      or not exists (select 1 from hold where student_id = new.student_id and lifted_at is null)
    """,
)

pub const mailing_waits_for_grades = db_rules.on_update(
  "mailing_waits_for_grades",
  "envelope",
  """
    new.status <> 'mailed' or not exists (
      select 1 from issued_copy join line on line.id = issued_copy.line_id
      join enrollment on enrollment.student_id = line.student_id
      join course on course.id = enrollment.course_id and course.term_id = line.term_id
      where issued_copy.envelope_number = new.number
        and (enrollment.grade is null or enrollment.grade = 'incomplete'))
    """,
)

pub const mailing_waits_for_degree = db_rules.on_update(
  "mailing_waits_for_degree",
  "envelope",
  """
    new.status <> 'mailed' or not exists (
      select 1 from issued_copy join line on line.id = issued_copy.line_id
      join degree on degree.id = line.degree_id
      where issued_copy.envelope_number = new.number and degree.awarded_on is null)
    """,
)

// ## A correction has an offer for just the mailed copies with its old entry

pub const correction_is_kept = db_rules.on_delete("correction_is_kept", "correction", "false")

pub const correction_never_changes =
  db_rules.on_update("correction_never_changes", "correction", "false")

// Each copy with the old entry either has an offer or is void. A course's entry is the same under
// any title.
pub const correction_finds_copies_by_any_title = db_rules.on_insert(
  "correction_finds_copies_by_any_title",
  "correction",
  """
    not exists (
      select 1 from issued_copy join envelope on envelope.number = issued_copy.envelope_number
      where issued_copy.student_id = new.student_id
        and envelope.student_id = new.student_id and envelope.status <> 'void'
        and not exists (
          select 1 from offer
          where offer.student_id = new.student_id and offer.correction_id = new.id
            and offer.copy_number = issued_copy.number)
        and issued_copy.contents -> 'entries' @> jsonb_build_array(
          case new.old_entry ->> 'type' when 'course' then new.old_entry - 'title' else new.old_entry end))
    """,
)

pub const offer_is_for_mailed_copy = db_rules.on_insert(
  "offer_is_for_mailed_copy",
  "offer",
  """
    exists (
      select 1 from issued_copy join envelope on envelope.number = issued_copy.envelope_number
      where issued_copy.number = new.copy_number and envelope.status = 'mailed')
    """,
)

// An offer begins open, and has its copy's recipient and document. A correction's is for a copy
// with the old entry, but it's left to the code which copies get a follow-up.
pub const offer_fits_its_copy_by_any_title = db_rules.on_insert(
  "offer_fits_its_copy_by_any_title",
  "offer",
  """
    new.status = 'open' and exists (
      select 1 from issued_copy
      where issued_copy.student_id = new.student_id and issued_copy.number = new.copy_number
        and issued_copy.recipient_id = new.recipient_id and issued_copy.document = new.document
        and (new.correction_id is null or exists (
          select 1 from correction
          where correction.student_id = new.student_id and correction.id = new.correction_id
            and issued_copy.contents -> 'entries' @> jsonb_build_array(
              case correction.old_entry ->> 'type'
                when 'course' then correction.old_entry - 'title' else correction.old_entry end))))
    """,
)

// ## No offer is lost

pub const offer_is_kept = db_rules.on_delete("offer_is_kept", "offer", "false")

// An open offer can be closed. One that isn't withdrawn can be made again, if that's counted.
pub const offer_is_closed_or_made_again = db_rules.on_update(
  "offer_is_closed_or_made_again",
  "offer",
  """
    case new.status
      when 'open' then old.status <> 'withdrawn' and new.times_made = old.times_made + 1
      else old.status = 'open' and new.status in ('replaced', 'withdrawn', 'declined')
        and new.times_made = old.times_made
    end
      and (new.correction_id, new.course_id, new.degree_id) is not distinct from
        (old.correction_id, old.course_id, old.degree_id)
      and (new.copy_number, new.recipient_id, new.document)
        = (old.copy_number, old.recipient_id, old.document)
    """,
)

// An offer is only called replaced along with the mailing of a copy that replaces its own.
pub const replacement_was_mailed = db_rules.on_update(
  "replacement_was_mailed",
  "offer",
  """
    new.status <> 'replaced' or exists (
      select 1 from issued_copy join envelope on envelope.number = issued_copy.envelope_number
      where envelope.student_id = new.student_id and envelope.recipient_id = new.recipient_id
        and issued_copy.document = new.document and envelope.mailed_at = now()
        and new.copy_number = any(issued_copy.replaces))
    """,
)
