import keys { KeyChecks }
import sql
import server/scenarios
import server/test_db
import ./campus {
  after_degree, after_grades, grade, line, mail, now, order, place_hold, with_campus,
}

with scenarios
with Keys, KeyChecks = campus.test_keys()

// Sends a statement past the server, as a faulty route or another program might. Returns why it
// was refused, or "" if it wasn't.
fn refusal(statement: Sql) -> Text {
  with db.Pool = db.new_pool(), db.Db = test_db.of_scene() {
    db.transaction(tx => tx.execute(db.unchecked(statement))) catch e {
      return if e.cause is :duplicate(key) { key } else { "{e}" }
    }
  }

  ""
}

fn forge_copy(line_id: Int) -> Text {
  refusal("""
    insert into issued_copy (number, envelope_number, student_id, recipient_id, line_id, document, contents)
    select number + {line_id}, envelope_number, student_id, recipient_id, {line_id}, document, contents
    from issued_copy where number = 1
    """)
}

test "the database refuses to change what has gone out" {
  with_campus(school => {
    _ = order(school.ann, [line("Yale", now)])
    before = school.ann.client.get("/copies/1").body
    expect refusal("update issued_copy set number = 2").contains("copy_never_changes")
    expect refusal("update issued_copy set contents = '[]'").contains("copy_never_changes")
    expect refusal("delete from issued_copy").contains("copy_is_kept")
    expect refusal("update envelope set sent_at = now()").contains("envelope_never_changes")
    expect refusal("update recipient set name = 'Duke'").contains("recipient_never_changes")
    expect refusal("update line set status = 'waiting'").contains("line_is_settled_once")
    expect school.ann.client.get("/copies/1").body == before and mail() == ["Yale: 1"]
  })
}

test "the database refuses a copy that's early, held or a line's second" {
  with_campus(school => {
    ann = school.ann
    _ = order(ann, [
      line("Yale", now),
      line("Yale", after_grades(school.spring)),
      line("Yale", after_degree(school.degree)),
    ])
    expect forge_copy(1).contains("issued_copy_line_id_key")
    _ = grade(school.math.client, ann, school.algebra, "A")
    expect forge_copy(2).contains("copy_waits_for_grades")
    _ = grade(school.history.client, ann, school.rome, "I")
    expect forge_copy(2).contains("copy_waits_for_grades")
    expect forge_copy(3).contains("copy_waits_for_degree")
    _ = place_hold(school.clerk, ann)
    _ = order(ann, [line("Yale", now)])
    expect forge_copy(4).contains("copy_waits_for_holds")
  })
}
