import keys { KeyChecks }
import sql
import server/scenarios
import server/test_db
import ./campus {
  after_degree, after_grades, grade, line, mail, now, order, place_hold, with_campus,
}

with scenarios
with Keys, KeyChecks = campus.test_keys()

// Sends statements past the server, in one transaction, as a faulty route or another program might.
// Returns why it was refused, or "" if it wasn't.
fn refusal_of_all(statements: [Sql]) -> Text {
  with db.Pool = db.new_pool(), db.Db = test_db.of_scene() {
    db.transaction(
      tx => for statement in statements { tx.execute(db.unchecked(statement)) }
    ) catch e {
      return if e.cause is :duplicate(key) { key } else { "{e}" }
    }
  }

  ""
}

fn refusal(statement: Sql) -> Text { refusal_of_all([copy statement]) }

// Gives the line a copy that's otherwise the same as the first, and in its envelope.
fn copy_for(line_id: Int) -> Sql {
  """
    insert into issued_copy (number, envelope_number, student_id, recipient_id, line_id, document, contents)
    select number + {line_id}, envelope_number, student_id, recipient_id, {line_id}, document, contents
    from issued_copy where number = 1
    """
}

fn mark_released(line_id: Int) -> Sql { "update line set status = 'released' where id = {line_id}" }
fn forge_copy(line_id: Int) -> Text { refusal_of_all([copy_for(line_id), mark_released(line_id)]) }

test "the database refuses to change what has gone out" {
  with_campus(school => {
    _ = order(school.ann, [line("Yale", now)])
    before = school.ann.client.get("/copies/1").body
    expect refusal("update issued_copy set number = 2").contains("copy_never_changes")
    expect refusal("update issued_copy set contents = '[]'").contains("copy_never_changes")
    expect refusal("delete from issued_copy").contains("copy_is_kept")
    expect refusal("update envelope set sent_at = now()").contains("envelope_never_changes")
    expect refusal("update recipient set name = 'Duke'").contains("recipient_never_changes")
    expect refusal("update line set status = 'waiting'").contains("line_is_settled_once")
    expect school.ann.client.get("/copies/1").body == before and mail() == ["Yale: 1"]
  })
}

test "the database refuses a copy that's early, held or a line's second" {
  with_campus(school => {
    ann = school.ann
    _ = order(ann, [
      line("Yale", now),
      line("Yale", after_grades(school.spring)),
      line("Yale", after_degree(school.degree)),
    ])
    expect forge_copy(1).contains("issued_copy_line_id_key")
    _ = grade(school.math.client, ann, school.algebra, "A")
    expect forge_copy(2).contains("copy_waits_for_grades")
    _ = grade(school.history.client, ann, school.rome, "I")
    expect forge_copy(2).contains("copy_waits_for_grades")
    expect forge_copy(3).contains("copy_waits_for_degree")
    _ = place_hold(school.clerk, ann)
    _ = order(ann, [line("Yale", now)])
    expect forge_copy(4).contains("copy_waits_for_holds")
  })
}

test "the database refuses a line that's changed, lost or released with no copy" {
  with_campus(school => {
    _ = order(school.ann, [line("Yale", after_grades(school.spring)), line("Duke", now)])
    changes: List<Sql> = ["recipient_id = 2", "document = 'degree_verification'", "term_id = null"]
    for change in changes {
      expect refusal("update line set {change}, status = 'canceled' where id = 1")
        .contains("line_stays_as_ordered")
    }

    expect refusal("delete from line where id = 1").contains("line_is_kept")
    expect refusal(mark_released(1)).contains("released_line_has_copy")
    expect refusal("""
      insert into line (student_id, order_id, recipient_id, document, status)
      select student_id, order_id, recipient_id, document, status from line where id = 2
      """)
      .contains("line_begins_waiting")
  })
}

// Adds a line that's ready, beside the first.
fn line_for(recipient_id: Int, document: Str) -> Sql {
  """
    insert into line (id, student_id, order_id, recipient_id, document)
    select 9, student_id, order_id, {recipient_id}, {document} from line where id = 1
    """
}

test "the database refuses a copy that isn't what its line asked for" {
  with_campus(school => {
    _ = order(school.ann, [line("Yale", now), line("Duke", now)])
    for (recipient_id, document) in [(2, "transcript"), (1, "degree_verification")] {
      expect refusal_of_all([line_for(recipient_id, document), copy_for(9), mark_released(9)])
        .contains("copy_is_as_ordered")
    }

    wanted = line_for(1, "transcript")
    expect refusal_of_all([wanted, copy_for(9), "update line set status = 'canceled' where id = 9"])
      .contains("copy_is_as_ordered")
    expect refusal_of_all([wanted, copy_for(9), mark_released(9)]) == ""
  })
}

test "the database refuses a change that leaves a ready line waiting" {
  with_campus(school => {
    ann = school.ann
    _ = order(ann, [
      line("Yale", after_grades(school.spring)),
      line("Bar", after_degree(school.degree)),
    ])
    expect refusal("update enrollment set grade = 'a' where course_id = {school.algebra}") == ""
    changes: List<Sql> = [
      "update enrollment set grade = 'b' where grade is null",
      "delete from enrollment where grade is null",
      "update degree set awarded_on = '2027-03-01'",
      line_for(1, "transcript"),
    ]
    for change in changes { expect refusal(change).contains("ready_line_goes_out") }

    _ = place_hold(school.clerk, ann)
    expect refusal("update degree set awarded_on = '2027-03-01'") == ""
    expect refusal("update hold set lifted_by = 1, lifted_at = now()")
      .contains("ready_line_goes_out")
    expect refusal("delete from hold").contains("ready_line_goes_out")
  })
}
