// What the database refuses, whichever program asks. upgrades.tests tries the migrations on old
// rows.
import keys { KeyChecks }
import sql
import server/scenarios
import server/test_db
import ./campus {
  after_degree, after_grades, envelopes_made, grade, line, now, order, order_and_mail, place_hold,
  with_campus,
}
import ./raw_sql { add_hold, algebra, correction, diploma, offer, refusal, refusal_of_all }

with scenarios
with Keys, KeyChecks = campus.test_keys()

// Gives the line a copy that's otherwise the same as the first, and in its envelope.
fn copy_for(line_id: Int) -> Sql {
  """
    insert into issued_copy (number, envelope_number, student_id, recipient_id, line_id, document, contents)
    select number + {line_id}, envelope_number, student_id, recipient_id, {line_id}, document, contents
    from issued_copy where number = 1
    """
}

fn mark_released(line_id: Int) -> Sql { "update line set status = 'released' where id = {line_id}" }
fn forge_copy(line_id: Int) -> Text { refusal_of_all([copy_for(line_id), mark_released(line_id)]) }

const rules_source: Str = embed "database/rules.stet"

test "the rules in force are just those in rules.stet" {
  written =
    rules_source.lines().filter_map(text => copy (try text.strip_prefix("pub const ")).cut(' ').0)
  campus.with_server(() => {
    in_force = test_db.rows("""
      select distinct substring(tgname from '^st_rule_(.*)_[0-9]+$') collate "C"
      from pg_trigger where not tgisinternal order by 1
      """)
    expect in_force.map(row => row[0]) == written.sorted().map(name => some(name))
  })
}

test "the database refuses to change what has gone out" {
  with_campus(school => {
    _ = order_and_mail(school.ann, [line("Yale", now)])
    before = school.ann.client.get("/copies/1").body
    expect refusal("update issued_copy set number = 2").contains("copy_never_changes")
    expect refusal("update issued_copy set contents = '[]'").contains("copy_never_changes")
    expect refusal("delete from issued_copy").contains("copy_is_kept")
    expect refusal("update envelope set sent_at = '2027-01-01'")
      .contains("envelope_is_settled_once")
    expect refusal("update recipient set name = 'Duke'").contains("recipient_stays_as_it_is")
    expect refusal_of_all([add_hold, "update line set status = 'waiting'"])
      .contains("line_has_one_live_copy")
    expect refusal("update line set deadline = '2027-04-01'")
      .contains("line_is_settled_or_waits_again")
    expect school.ann.client.get("/copies/1").body == before and envelopes_made() == ["Yale: 1"]
  })
}

test "the database refuses to change an envelope once it's mailed" {
  with_campus(school => {
    _ = order(school.ann, [line("Yale", now)])
    expect refusal("update envelope set status = 'mailed'").contains("mailed_envelope_has_time")
    campus.mail_all()
    changes: List<Sql> = ["status = 'to_mail', mailed_at = null", "mailed_at = '2027-01-01'"]
    for change in changes {
      expect refusal("update envelope set {change}").contains("envelope_is_settled_once")
    }
  })
}

test "the database refuses to mail an envelope under a hold, or ahead of its grades or degree" {
  campus.with_one_course(school => {
    _ = grade(school.history.client, school.ann, school.rome, "A")
    _ = campus.award(school.ann, school.degree)
    _ = order(school.ann, [
      line("Yale", after_grades(school.spring)),
      line("Yale", after_degree(school.degree)),
    ])
    mark_mailed: Sql = "update envelope set status = 'mailed', mailed_at = now()"
    enroll: Sql = "insert into enrollment (student_id, course_id) values (2, {school.algebra})"
    expect refusal_of_all([mark_mailed, add_hold]).contains("mailing_waits_for_holds")
    expect refusal_of_all([mark_mailed, enroll]).contains("mailing_waits_for_grades")
    revoke: List<Sql> = [
      "update degree set awarded_on = null",
      correction(diploma("Bachelor of Arts"), none),
    ]
    expect refusal_of_all(revoke + [offer(1, 1), offer(2, 1), mark_mailed])
      .contains("mailing_waits_for_degree")
    expect refusal(mark_mailed) == ""
  })
}

test "the database refuses voiding that loses a line, or that's undone" {
  with_campus(school => {
    placed = order(school.ann, [line("Yale", now)])
    void: Sql = "update envelope set status = 'void'"
    expect refusal(void).contains("line_has_one_live_copy")
    expect refusal_of_all([void, "update line set status = 'canceled'"])
      .contains("line_is_settled_or_waits_again")
    expect refusal_of_all([void, "update line set status = 'waiting'"])
      .contains("ready_line_goes_out")

    _ = place_hold(school.clerk, school.ann)
    expect refusal(mark_released(1)).contains("line_has_one_live_copy")
    expect refusal_of_all([mark_released(1), "update envelope set status = 'to_mail'"])
      .contains("envelope_is_settled_once")
    expect school.ann.client.delete(campus.line_path(placed, 0)).status() == 204
    expect refusal("update line set status = 'waiting'").contains("line_is_settled_or_waits_again")
  })
}

test "the database refuses a copy that's early, held or a line's second" {
  with_campus(school => {
    ann = school.ann
    _ = order(ann, [
      line("Yale", now),
      line("Yale", after_grades(school.spring)),
      line("Yale", after_degree(school.degree)),
    ])
    expect refusal(copy_for(1)).contains("line_has_one_live_copy")
    _ = grade(school.math.client, ann, school.algebra, "A")
    expect forge_copy(2).contains("copy_waits_for_grades")
    _ = grade(school.history.client, ann, school.rome, "I")
    expect forge_copy(2).contains("copy_waits_for_grades")
    expect forge_copy(3).contains("copy_waits_for_degree")
    _ = place_hold(school.clerk, ann)
    _ = order(ann, [line("Yale", now)])
    expect forge_copy(4).contains("copy_waits_for_holds")
  })
}

test "the database refuses a line that's changed, lost or released with no copy" {
  with_campus(school => {
    _ = order(school.ann, [line("Yale", after_grades(school.spring)), line("Duke", now)])
    changes: List<Sql> = ["recipient_id = 2", "document = 'degree_verification'", "term_id = null"]
    for change in changes {
      expect refusal("update line set {change}, status = 'canceled' where id = 1")
        .contains("line_stays_as_ordered")
    }

    expect refusal("delete from line where id = 1").contains("line_is_kept")
    expect refusal(mark_released(1)).contains("released_line_has_copy")
    expect refusal("""
      insert into line (student_id, order_id, recipient_id, document, status)
      select student_id, order_id, recipient_id, document, status from line where id = 2
      """)
      .contains("line_begins_waiting")
  })
}

// Adds a line that's ready, beside the first.
fn line_for(recipient_id: Int, document: Str) -> Sql {
  """
    insert into line (id, student_id, order_id, recipient_id, document)
    select 9, student_id, order_id, {recipient_id}, {document} from line where id = 1
    """
}

test "the database refuses a copy that isn't what its line asked for" {
  with_campus(school => {
    _ = order(school.ann, [line("Yale", now), line("Duke", now)])
    for (recipient_id, document) in [(2, "transcript"), (1, "degree_verification")] {
      expect refusal_of_all([line_for(recipient_id, document), copy_for(9), mark_released(9)])
        .contains("copy_is_as_ordered")
    }

    wanted = line_for(1, "transcript")
    expect refusal_of_all([wanted, copy_for(9), "update line set status = 'canceled' where id = 9"])
      .contains("copy_is_as_ordered")
    expect refusal_of_all([wanted, copy_for(9), mark_released(9)]) == ""
  })
}

test "the database refuses a change that leaves a ready line waiting" {
  with_campus(school => {
    ann = school.ann
    _ = order(ann, [
      line("Yale", after_grades(school.spring)),
      line("Bar", after_degree(school.degree)),
    ])
    expect refusal("update enrollment set grade = 'a' where course_id = {school.algebra}") == ""
    changes: List<Sql> = [
      "update enrollment set grade = 'b' where grade is null",
      "delete from enrollment where grade is null",
      "update degree set awarded_on = '2027-03-01'",
      line_for(1, "transcript"),
    ]
    for change in changes { expect refusal(change).contains("ready_line_goes_out") }

    _ = place_hold(school.clerk, ann)
    expect refusal("update degree set awarded_on = '2027-03-01'") == ""
    expect refusal("update hold set lifted_by = 1, lifted_at = now()")
      .contains("ready_line_goes_out")
    expect refusal("delete from hold").contains("ready_line_goes_out")
  })
}

test "the database refuses to change a posted grade without its own correction" {
  with_campus(school => {
    (ann, math) = (school.ann, school.math.client)
    _ = grade(math, ann, school.algebra, "C")
    raise: Sql = "update enrollment set grade = 'b_plus' where grade = 'c'"
    remove: Sql = "update enrollment set grade = null where grade = 'c'"
    expect refusal("delete from enrollment where grade = 'c'").contains("posted_grade_is_kept")
    expect refusal(raise).contains("grade_changes_by_correction")
    expect refusal("update enrollment set student_id = 3").contains("grade_changes_by_correction")
    for wrong in [
      correction(algebra(:c_plus), algebra(:b_plus)),
      correction(algebra(:c), algebra(:b_minus)),
      correction(algebra(:c), none),
      correction(algebra(:c, course_id: school.rome), algebra(:b_plus, course_id: school.rome)),
      correction(algebra(:c, title: "Algebra"), algebra(:b_plus, title: "Algebra")),
    ] {
      expect refusal_of_all([raise, wrong]).contains("grade_changes_by_correction")
    }

    // An earlier correction that said the same doesn't count.
    expect campus.correct_grade(math, ann, school.algebra, none).status() == 201
    _ = grade(math, ann, school.algebra, "C")
    scenarios.wait(1s)
    expect refusal(remove).contains("grade_changes_by_correction")
    expect refusal_of_all([raise, correction(algebra(:c), algebra(:b_plus))]) == ""
  })
}

test "the database refuses to change an awarded degree without its own correction" {
  with_campus(school => {
    _ = campus.award(school.ann, school.degree)
    expect refusal("delete from degree").contains("awarded_degree_is_kept")
    changes: List<Sql> = ["title = 'BSc'", "awarded_on = '2027-02-01'", "awarded_on = null"]
    awarded = diploma("Bachelor of Arts")
    for change in changes {
      update: Sql = "update degree set {change}"
      expect refusal(update).contains("award_changes_by_correction")
      expect refusal_of_all([update, correction(awarded, diploma("MA"))])
        .contains("award_changes_by_correction")
    }

    rename: Sql = "update degree set title = 'BSc'"
    expect refusal_of_all([rename, correction(diploma("Bachelor of Arts", day: 2), diploma("BSc"))])
      .contains("award_changes_by_correction")
    expect refusal_of_all([rename, correction(awarded, diploma("BSc"))]) == ""
    expect refusal("update degree set title = 'Bachelor of Arts'")
      .contains("award_changes_by_correction")
  })
}

test "the database refuses to rewrite a correction, or a name that copies quote" {
  with_campus(school => {
    _ = grade(school.math.client, school.ann, school.algebra, "C")
    _ = campus.correct_grade(school.math.client, school.ann, school.algebra, "B")
    expect refusal("update correction set reason = 'None'").contains("correction_never_changes")
    expect refusal("delete from correction").contains("correction_is_kept")
    expect refusal("update term set name = 'Other'").contains("term_keeps_its_name")
    expect refusal("update account set name = 'Other'").contains("account_keeps_name_and_role")
    expect refusal("update account set role = 'clerk'").contains("account_keeps_name_and_role")
  })
}

test "the database lets a course's title change, and nothing else of it" {
  with_campus(_ => {
    autumn = campus.new_term("Autumn 2027")
    changes: List<Sql> = ["code = lower(code)", "term_id = {autumn}", "department_id = 1"]
    for change in changes {
      expect refusal("update course set {change}").contains("course_changes_only_title")
    }

    expect refusal("update course set title = 'Other'") == ""
  })
}

test "the database refuses a correction that misses a copy, or offers the wrong one" {
  with_campus(school => {
    // Each has the copy of its own number, and only Early's doesn't have the C.
    _ = order_and_mail(school.ann, [line("Early", now)])
    _ = grade(school.math.client, school.ann, school.algebra, "C")
    _ = order_and_mail(school.ann, [line("Yale", now), line("Duke", now)])
    raise: Sql = "update enrollment set grade = 'b' where grade = 'c'"
    to_yale = [raise, correction(algebra(:c), algebra(:b)), offer(2, 2)]
    expect refusal_of_all(to_yale).contains("correction_finds_copies_by_any_title")
    for wrong in [
      offer(3, 2),
      offer(3, 3, "degree_verification"),
      offer(3, 3, status: "declined"),
    ] {
      expect refusal_of_all(to_yale + [wrong]).contains("offer_fits_its_copy_by_any_title")
    }

    expect refusal_of_all(to_yale + [offer(3, 3), offer(1, 1)])
      .contains("offer_fits_its_copy_by_any_title")
    expect refusal_of_all(to_yale + [offer(3, 3)]) == ""
  })
}

test "the database refuses a correction that leaves its old entry in the mail room" {
  with_campus(school => {
    _ = grade(school.math.client, school.ann, school.algebra, "C")
    _ = order(school.ann, [line("Yale", now)])
    raise: Sql = "update enrollment set grade = 'b' where grade = 'c'"
    corrected = [raise, correction(algebra(:c), algebra(:b))]
    expect refusal_of_all(corrected).contains("correction_finds_copies_by_any_title")
    expect refusal_of_all(corrected + [offer(1, 1)]).contains("offer_is_for_mailed_copy")
  })
}

test "the database finds a grade under any title, and a degree only under its own" {
  with_campus(school => {
    _ = grade(school.math.client, school.ann, school.algebra, "C")
    _ = campus.award(school.ann, school.degree)
    _ = order_and_mail(school.ann, [line("Yale", now)])
    expect refusal_of_all([correction(diploma("BSc"), none), offer(1, 1)])
      .contains("offer_fits_its_copy_by_any_title")
    expect refusal_of_all([correction(algebra(:b, title: "Algebra"), none), offer(1, 1)])
      .contains("offer_fits_its_copy_by_any_title")

    retitled = correction(algebra(:c, title: "Algebra"), algebra(:b, title: "Algebra"))
    expect refusal(retitled).contains("correction_finds_copies_by_any_title")
    expect refusal_of_all([retitled, offer(1, 1)]) == ""
    expect refusal(correction(diploma("BSc"), none)) == ""
  })
}

test "the database refuses to lose an offer, or to call it replaced before a new copy is mailed" {
  with_campus(school => {
    _ = grade(school.math.client, school.ann, school.algebra, "C")
    _ = order_and_mail(school.ann, [line("Yale", now), line("Duke", now)])
    _ = campus.correct_grade(school.math.client, school.ann, school.algebra, "B")
    expect refusal("delete from offer").contains("offer_is_kept")
    expect refusal("update offer set status = 'replaced'").contains("replacement_was_mailed")
    _ = order(school.ann, [line("Yale", now), line("Duke", now)])
    expect refusal("update offer set status = 'replaced'").contains("replacement_was_mailed")
    expect refusal("update offer set status = 'declined', recipient_id = 1")
      .contains("offer_is_closed_or_made_again")
    expect refusal("update offer set status = 'declined'") == ""
    expect refusal("update offer set status = 'withdrawn'")
      .contains("offer_is_closed_or_made_again")
  })
}

test "the database refuses to open an offer without counting it, or once it's withdrawn" {
  campus.with_an_a_at_yale(school => {
    _ = campus.correct_grade(school.history.client, school.ann, school.rome, "B")
    make_again: Sql = "update offer set status = 'open', times_made = times_made + 1"
    expect refusal("update offer set status = 'declined', times_made = 0")
      .contains("offer_is_closed_or_made_again")
    expect refusal("update offer set status = 'declined'") == ""
    expect refusal("update offer set status = 'open'").contains("offer_is_closed_or_made_again")
    expect refusal(make_again) == "" and refusal("update offer set status = 'withdrawn'") == ""
    expect refusal(make_again).contains("offer_is_closed_or_made_again")
  })
}

// Offers copy 1 to a recipient, for the given course and degree.
fn follow_up(recipient_id: Int, course_id: Int?, degree_id: Int?) -> Sql {
  """
    insert into offer (student_id, course_id, degree_id, copy_number, recipient_id, document)
    values (2, {course_id}, {degree_id}, 1, {recipient_id}, 'transcript')
    """
}

test "the database refuses a follow-up with no cause, for the wrong recipient, or that changes" {
  with_campus(school => {
    _ = order_and_mail(school.ann, [line("Yale", now), line("Duke", now)])
    expect refusal(follow_up(1, none, none)).contains("offer_has_one_cause")
    expect refusal(follow_up(1, school.rome, school.degree)).contains("offer_has_one_cause")
    expect refusal(follow_up(2, school.rome, none)).contains("offer_fits_its_copy_by_any_title")
    expect refusal(follow_up(1, school.rome, none)) == ""
    expect refusal("update offer set status = 'declined', course_id = {school.algebra}")
      .contains("offer_is_closed_or_made_again")
  })
}
