import keys { KeyChecks }
import server/scenarios
import ./campus {
  after_degree, envelopes_made, line, mail_all, new_person, now, offers_of, order_and_mail,
  registrar, with_campus,
}

with scenarios
with Keys, KeyChecks = campus.test_keys()

test "a degree is awarded once, and not ahead of its day" {
  with_campus(school => {
    (ann, record) = (school.ann, "/students/{school.ann.id}")
    expect ann.client.get(record).json_at("degrees.0.awarded_on") == "null"
    expect campus.award(ann, school.degree, "2027-03-02").status() == 400
    expect campus.award(ann, school.degree, "2027-03-01").status() == 204
    expect campus.award(ann, school.degree, "2027-03-01").status() == 204
    expect campus.award(ann, school.degree, "2027-02-01").status() == 409
    expect ann.client.get(record).text_at("degrees.0.awarded_on") == "2027-03-01"
  })
}

test "only the registrar awards a degree, and only to its own student" {
  with_campus(school => {
    path = "/students/{school.ann.id}/degrees/{school.degree}/award"
    for person in [school.ann, school.clerk, school.math] {
      expect person.client.put(path, `{"awarded_on":"2027-03-01"}`).status() == 403
    }

    expect campus.award(new_person("Bo", "student"), school.degree).status() == 404
  })
}

test "a degree is amended before its award, and corrected after it" {
  with_campus(school => {
    (ann, path) = (school.ann, "/students/{school.ann.id}/degrees/{school.degree}")
    amended = `{"title":"BSc","expected_on":"2027-09-01"}`
    expect campus.correct_degree(ann, school.degree, "BSc", "2027-03-01").status() == 409
    expect ann.client.put(path, amended).status() == 403
    expect registrar().put(path, amended).status() == 204
    expect ann.client.get("/students/{ann.id}").text_at("degrees.0.title") == "BSc"
    _ = campus.award(ann, school.degree)
    expect registrar().put(path, amended).status() == 409
    expect campus.correct_degree(ann, school.degree, "BSc", "2027-03-01").status() == 409
    expect campus.correct_degree(ann, school.degree, "BSc", "2027-03-02").status() == 400
    expect registrar().post("{path}/corrections", `{"title":"BA","reason":"x"}`).status() == 400
    expect campus.correct_degree(ann, school.degree, "BSc", "2027-02-01").status() == 201
  })
}

test "a corrected degree is offered for both kinds of document, and a revoked one holds lines" {
  with_campus(school => {
    (ann, degree) = (school.ann, after_degree(school.degree))
    _ = order_and_mail(ann, [
      line("Early", now),
      line("Yale", degree),
      line("Bar", degree, "degree_verification"),
    ])
    _ = campus.award(ann, school.degree)
    mail_all()
    renamed = campus.correct_degree(ann, school.degree, "BA with honors", "2027-03-01")
    expect offers_of(renamed) == ["Yale 2 open", "Bar 3 open"]

    _ = order_and_mail(ann, [line("Duke", degree)])
    expect offers_of(campus.correct_degree(ann, school.degree, "BA with honors", none))
      == ["Duke 4 open"]
    _ = order_and_mail(ann, [line("Acme", degree)])
    expect envelopes_made(since: 4) == []
  })
}
