import keys { KeyChecks }
import server/scenarios
import ./campus { new_person, registrar, with_campus }

with scenarios
with Keys, KeyChecks = campus.test_keys()

test "the registrar enrolls a student once, and drops them" {
  with_campus(school => {
    (ann, seat) = (school.ann, "/courses/{school.rome}/students/{school.ann.id}")
    expect ann.client.delete(seat).status() == 403 and ann.client.put(seat, "").status() == 403
    expect registrar().put(seat, "").status() == 204
    expect ann.client.get("/students/{ann.id}").int_at("courses.size") == 2
    expect registrar().delete(seat).status() == 204
    expect registrar().delete(seat).status() == 404
    expect ann.client.get("/students/{ann.id}").int_at("courses.size") == 1
  })
}

test "only a student can be enrolled, and only in a course that exists" {
  with_campus(school => {
    expect registrar().put("/courses/{school.rome}/students/{school.clerk.id}", "").status() == 404
    expect registrar().put("/courses/99/students/{school.ann.id}", "").status() == 404
  })
}

test "a department sees the students of its own courses" {
  with_campus(school => {
    listed = school.math.client.get("/courses/{school.algebra}/students")
    expect listed.int_at("items.size") == 1 and listed.text_at("items.0.name") == "Ann"
    expect school.math.client.get("/courses/{school.rome}/students").status() == 404
  })
}

test "a record is shown to its student and to the office" {
  with_campus(school => {
    path = "/students/{school.ann.id}"
    expect school.ann.client.get(path).text_at("courses.1.department") == "History"
    expect school.clerk.client.get(path).text_at("name") == "Ann"
    expect school.math.client.get(path).status() == 403
    expect new_person("Bo", "student").client.get(path).status() == 404
  })
}
