import keys { KeyChecks }
import server/scenarios
import ./campus { grade, new_person, registrar, with_campus }

with scenarios
with Keys, KeyChecks = campus.test_keys()

test "a department grades its own courses, and the registrar any" {
  with_campus(school => {
    (ann, math) = (school.ann, school.math.client)
    expect grade(math, ann, school.rome, "A").status() == 404
    expect grade(ann.client, ann, school.rome, "A").status() == 403
    expect grade(school.clerk.client, ann, school.rome, "A").status() == 403
    expect grade(math, new_person("Bo", "student"), school.algebra, "A").status() == 404
    expect grade(math, ann, school.algebra, "E").status() == 400
    expect grade(math, ann, school.algebra, "B+").status() == 204
    expect math.get("/courses/{school.algebra}/students").text_at("items.0.grade") == "B+"
    expect ann.client.get("/students/{ann.id}").json_at("courses.1.grade") == "null"
    expect grade(registrar(), ann, school.rome, "P").status() == 204
    expect ann.client.get("/students/{ann.id}").text_at("courses.1.grade") == "P"
  })
}

test "a posted grade can be repeated, but not overwritten or dropped" {
  with_campus(school => {
    (ann, math) = (school.ann, school.math.client)
    expect grade(math, ann, school.algebra, "B").status() == 204
    expect grade(math, ann, school.algebra, "B").status() == 204
    expect grade(math, ann, school.algebra, "A").status() == 409
    expect registrar().delete("/courses/{school.algebra}/students/{ann.id}").status() == 409
    expect ann.client.get("/students/{ann.id}").text_at("courses.0.grade") == "B"
  })
}
