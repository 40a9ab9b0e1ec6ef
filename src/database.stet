// The order of the migrations. For what holds today, read database/tables.stet and
// database/rules.stet.
import server/db
import server/db_rules
import server/idempotency_sql
import ./database/history
import ./database/rules
import ./database/tables

pub type Migrations {}

// To change a table or a rule, add a step at the end. Never edit or reorder those that have run.
pub Migrations is db.Schema {
  steps = [
    db.app_id("8f736c6c6e742b5c"),
    idempotency_sql.create_table,
    tables.create_account,
    tables.create_term_and_course,
    tables.create_enrollment,
    tables.add_grade,
    tables.create_degree,
    tables.create_hold,
    tables.create_orders,
    tables.create_copies,
    rules.copy_never_changes,
    rules.copy_is_kept,
    history.envelope_never_changes,
    history.recipient_never_changes,
    history.line_is_settled_once,
    rules.copy_waits_for_holds,
    rules.copy_waits_for_grades,
    rules.copy_waits_for_degree,
    tables.create_correction_and_offer,
    tables.add_replaces,
    tables.index_deadlines,

    // More rules, on lines, corrections and offers.
    rules.line_begins_waiting,
    rules.line_stays_as_ordered,
    rules.line_is_kept,
    rules.released_line_has_copy,
    rules.copy_is_as_ordered,
    rules.ready_line_goes_out,
    rules.correction_never_changes,
    rules.correction_is_kept,
    history.course_stays_as_quoted,
    rules.term_keeps_its_name,
    rules.account_keeps_name_and_role,
    rules.posted_grade_is_kept,
    rules.grade_changes_by_correction,
    rules.awarded_degree_is_kept,
    rules.award_changes_by_correction,
    history.correction_finds_every_copy,
    history.offer_is_for_outdated_copy,
    rules.offer_is_kept,
    history.offer_is_settled_once,
    history.replaced_offer_has_copy,

    // The first registrar's token isn't stored.
    history.end_stored_admin_token,
    tables.keep_admin_token_unstored,

    // Every kind of space counts as one.
    db_rules.drop("recipient_never_changes"),
    history.respace_recipient_keys,
    history.recipient_is_final,

    // Counting offers, following up, and marking replacements.
    tables.index_offers_by_recipient,
    tables.add_follow_ups,
    history.offer_fits_its_copy,
    db_rules.drop("offer_is_for_outdated_copy"),
    history.offer_is_closed_once,
    db_rules.drop("offer_is_settled_once"),
    tables.add_is_replacement,

    // Mailing, voiding and resending.
    db_rules.drop("envelope_never_changes"),
    tables.add_envelope_status,
    rules.envelope_is_settled_once,
    rules.replacement_was_mailed,
    db_rules.drop("replaced_offer_has_copy"),
    rules.line_has_one_live_copy,
    tables.index_copies_by_line,
    tables.allow_void_copies,
    rules.line_is_settled_or_waits_again,
    db_rules.drop("line_is_settled_once"),
    rules.offer_is_for_mailed_copy,
    history.correction_finds_every_live_copy,
    db_rules.drop("correction_finds_every_copy"),
    tables.add_resent_envelope,
    rules.mailing_waits_for_holds,
    rules.mailing_waits_for_grades,
    rules.mailing_waits_for_degree,

    // A course's title can be fixed. An older build's corrections would miss the copies with
    // another title, so it must not start.
    rules.correction_finds_copies_by_any_title,
    db_rules.drop("correction_finds_every_live_copy"),
    rules.offer_fits_its_copy_by_any_title,
    db_rules.drop("offer_fits_its_copy"),
    rules.course_changes_only_title,
    db_rules.drop("course_stays_as_quoted").block_rollback(),

    // Offers are made again.
    tables.add_times_made,
    tables.index_offers_by_student,
    rules.offer_is_closed_or_made_again,
    db_rules.drop("offer_is_closed_once"),

    // I, ı, İ and i count as one letter.
    db_rules.drop("recipient_is_final"),
    history.rekey_recipients_with_one_i,
    rules.recipient_stays_as_it_is,
  ]
}
