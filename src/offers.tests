import keys { KeyChecks }
import server/scenarios
import ./campus { correct_grade, grade, line, now, offers_of, order, with_campus }

with scenarios
with Keys, KeyChecks = campus.test_keys()

test "a fresh copy closes its recipient's offers for that document" {
  with_campus(school => {
    (ann, math, history) = (school.ann, school.math.client, school.history.client)
    _ = grade(math, ann, school.algebra, "C")
    _ = grade(history, ann, school.rome, "C")
    _ = order(ann, [line("Yale", now), line("Duke", now)])
    first = correct_grade(math, ann, school.algebra, "B")
    second = correct_grade(history, ann, school.rome, "B")

    _ = order(ann, [line("Duke", now, "degree_verification"), line("Yale", now)])
    for corrected in [first, second] {
      expect offers_of(corrected) == ["Yale 1 replaced", "Duke 2 open"]
    }

    expect ann.client.get("/copies/3").json_at("replaces") == "[]"
    expect ann.client.get("/copies/4").json_at("replaces") == "[1]"
  })
}

test "putting the old grade back withdraws its offers" {
  with_campus(school => {
    (ann, math) = (school.ann, school.math.client)
    _ = grade(math, ann, school.algebra, "C")
    _ = order(ann, [line("Yale", now)])
    raised = correct_grade(math, ann, school.algebra, "B")
    _ = order(ann, [line("Duke", now)])
    lowered = correct_grade(math, ann, school.algebra, "C")
    expect offers_of(raised) == ["Yale 1 withdrawn"] and offers_of(lowered) == ["Duke 2 open"]

    removed = correct_grade(math, ann, school.algebra, none)
    expect offers_of(removed) == ["Yale 1 open"]
    _ = grade(math, ann, school.algebra, "C")
    expect offers_of(removed) == ["Yale 1 withdrawn"] and offers_of(lowered) == ["Duke 2 open"]
  })
}
