import keys { KeyChecks }
import server/scenarios
import ./campus { new_person, with_campus }

with scenarios
with Keys, KeyChecks = campus.test_keys()

test "a degree is awarded once, and not ahead of its day" {
  with_campus(school => {
    (ann, record) = (school.ann, "/students/{school.ann.id}")
    expect ann.client.get(record).json_at("degrees.0.awarded_on") == "null"
    expect campus.award(ann, school.degree, "2027-03-02").status() == 400
    expect campus.award(ann, school.degree, "2027-03-01").status() == 204
    expect campus.award(ann, school.degree, "2027-03-01").status() == 204
    expect campus.award(ann, school.degree, "2027-02-01").status() == 409
    expect ann.client.get(record).text_at("degrees.0.awarded_on") == "2027-03-01"
  })
}

test "only the registrar awards a degree, and only to its own student" {
  with_campus(school => {
    path = "/students/{school.ann.id}/degrees/{school.degree}/award"
    for person in [school.ann, school.clerk, school.math] {
      expect person.client.put(path, `{"awarded_on":"2027-03-01"}`).status() == 403
    }

    expect campus.award(new_person("Bo", "student"), school.degree).status() == 404
  })
}
