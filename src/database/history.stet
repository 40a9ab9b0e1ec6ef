// Steps that say nothing about today's database. They're kept, unedited, because every database
// still goes through them.
import server/db
import server/db_rules

// ## Repairs of stored rows

pub const end_stored_admin_token =
  db.step("end_stored_admin_token", "update account set token_hash = null where id = 1")

// Keys came to count every kind of space as one. Where stored recipients would then share a key, it
// goes to the one that has it already, or else to the first. The rest keep their lines and offers.
pub const respace_recipient_keys = db.step(
  "respace_recipient_keys",
  """
    update recipient set key = chosen.new_key
    from (
      select min(id) as id, new_key
      from recipient, regexp_replace(
        key, '[ \\u000b\\u0085\\u00a0\\u1680\\u2000-\\u200a\\u2028\\u2029\\u202f\\u205f\\u3000]+', ' ', 'g'
      ) as new_key
      group by student_id, new_key having bool_and(key <> new_key)) chosen
    where recipient.id = chosen.id
    """,
)

// Keys came to count I, ı, İ and i as one letter. Where stored recipients match, even by the spaces
// that the earlier repair left, the earliest has the key. The rest add a third line to theirs,
// which no name and address has. An older build would add some recipients again, so it must not
// start.
pub const rekey_recipients_with_one_i = db.step(
  "rekey_recipients_with_one_i",
  """
    drop index recipient_once;
    update recipient set key = chosen.key
    from (
      select id, new_key || case id
        when min(id) over (partition by student_id, new_key) then '' else chr(10) || id end as key
      from recipient,
        regexp_replace(
          key, '[ \\u000b\\u0085\\u00a0\\u1680\\u2000-\\u200a\\u2028\\u2029\\u202f\\u205f\\u3000]+', ' ', 'g'
        ) as respaced,
        normalize(regexp_replace(
          replace(normalize(respaced, nfd), 'ı', 'i'), '(?<=i[\\u0300-\\u036f]*)\\u0307', '', 'g'
        ), nfc) as new_key) chosen
    where recipient.id = chosen.id and recipient.key <> chosen.key;
    create unique index recipient_once on recipient (student_id, md5(key))
    """,
).block_rollback()

// ## Rules that were dropped, each with the one in rules.stet that does its job today

// Now `course_changes_only_title`.
pub const course_stays_as_quoted = db_rules.on_update(
  "course_stays_as_quoted",
  "course",
  "(new.id, new.term_id, new.code, new.title) = (old.id, old.term_id, old.code, old.title)",
)

// Both are now `recipient_stays_as_it_is`. Each was dropped for a repair of the keys.
pub const recipient_never_changes =
  db_rules.on_update("recipient_never_changes", "recipient", "false")

pub const recipient_is_final = db_rules.on_update("recipient_is_final", "recipient", "false")

// Now `line_is_settled_or_waits_again`.
pub const line_is_settled_once =
  db_rules.on_update("line_is_settled_once", "line", "old.status = 'waiting'")

// Now `envelope_is_settled_once`.
pub const envelope_never_changes = db_rules.on_update("envelope_never_changes", "envelope", "false")

// Both are now `correction_finds_copies_by_any_title`.
pub const correction_finds_every_copy = db_rules.on_insert(
  "correction_finds_every_copy",
  "correction",
  """
    not exists (
      select 1 from issued_copy
      where issued_copy.student_id = new.student_id
        and not exists (
          select 1 from offer
          where offer.student_id = new.student_id and offer.correction_id = new.id
            and offer.copy_number = issued_copy.number)
        and issued_copy.contents -> 'entries' @> jsonb_build_array(new.old_entry))
    """,
)

pub const correction_finds_every_live_copy = db_rules.on_insert(
  "correction_finds_every_live_copy",
  "correction",
  """
    not exists (
      select 1 from issued_copy join envelope on envelope.number = issued_copy.envelope_number
      where issued_copy.student_id = new.student_id
        and envelope.student_id = new.student_id and envelope.status <> 'void'
        and not exists (
          select 1 from offer
          where offer.student_id = new.student_id and offer.correction_id = new.id
            and offer.copy_number = issued_copy.number)
        and issued_copy.contents -> 'entries' @> jsonb_build_array(new.old_entry))
    """,
)

// Both are now `offer_fits_its_copy_by_any_title`.
pub const offer_is_for_outdated_copy = db_rules.on_insert(
  "offer_is_for_outdated_copy",
  "offer",
  """
    new.status = 'open' and exists (
      select 1 from issued_copy, correction
      where issued_copy.student_id = new.student_id and issued_copy.number = new.copy_number
        and correction.student_id = new.student_id and correction.id = new.correction_id
        and issued_copy.recipient_id = new.recipient_id and issued_copy.document = new.document
        and issued_copy.contents -> 'entries' @> jsonb_build_array(correction.old_entry))
    """,
)

pub const offer_fits_its_copy = db_rules.on_insert(
  "offer_fits_its_copy",
  "offer",
  """
    new.status = 'open' and exists (
      select 1 from issued_copy
      where issued_copy.student_id = new.student_id and issued_copy.number = new.copy_number
        and issued_copy.recipient_id = new.recipient_id and issued_copy.document = new.document
        and (new.correction_id is null or exists (
          select 1 from correction
          where correction.student_id = new.student_id and correction.id = new.correction_id
            and issued_copy.contents -> 'entries' @> jsonb_build_array(correction.old_entry))))
    """,
)

// Both are now `offer_is_closed_or_made_again`.
pub const offer_is_settled_once = db_rules.on_update(
  "offer_is_settled_once",
  "offer",
  """
    old.status = 'open' and new.status in ('replaced', 'withdrawn', 'declined')
      and (new.correction_id, new.copy_number, new.recipient_id, new.document)
        = (old.correction_id, old.copy_number, old.recipient_id, old.document)
    """,
)

pub const offer_is_closed_once = db_rules.on_update(
  "offer_is_closed_once",
  "offer",
  """
    old.status = 'open' and new.status in ('replaced', 'withdrawn', 'declined')
      and (new.correction_id, new.course_id, new.degree_id) is not distinct from
        (old.correction_id, old.course_id, old.degree_id)
      and (new.copy_number, new.recipient_id, new.document)
        = (old.copy_number, old.recipient_id, old.document)
    """,
)

// Now `replacement_was_mailed`.
pub const replaced_offer_has_copy = db_rules.on_update(
  "replaced_offer_has_copy",
  "offer",
  """
    new.status <> 'replaced' or exists (
      select 1 from issued_copy
      where student_id = new.student_id and recipient_id = new.recipient_id
        and document = new.document and issued_at = now() and new.copy_number = any(replaces))
    """,
)
