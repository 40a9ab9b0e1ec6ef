import keys { KeyChecks }
import server/scenarios
import ./campus { new_course, new_person, new_term, course_json, registrar, with_server }

with scenarios
with Keys, KeyChecks = campus.test_keys()

test "the registrar adds terms, and anyone who's signed in lists them" {
  with_server(() => {
    ann = new_person("Ann", "student").client
    spring = `{"name":"Spring 2027","grades_due_on":"2027-05-20"}`
    expect ann.post("/terms", spring).status() == 403
    expect registrar().post("/terms", spring).status() == 201
    expect registrar().post("/terms", spring).status() == 409
    expect ann.get("/terms").text_at("items.0.grades_due_on") == "2027-05-20"
  })
}

test "a course needs a term, a department and a code of its own" {
  with_server(() => {
    (term, math) = (new_term("Spring"), new_person("Mathematics", "department"))
    ann = new_person("Ann", "student")
    expect registrar().post("/courses", course_json(99, math.id, "M1")).status() == 400
    expect registrar().post("/courses", course_json(term, ann.id, "M1")).status() == 400
    expect math.client.post("/courses", course_json(term, math.id, "M1")).status() == 403
    expect registrar().post("/courses", course_json(term, math.id, "M1")).status() == 201
    expect registrar().post("/courses", course_json(term, math.id, "M1")).status() == 409
  })
}

test "a department lists only its own courses" {
  with_server(() => {
    (term, math) = (new_term("Spring"), new_person("Mathematics", "department"))
    _ = new_course(term, new_person("History", "department"), "H1")
    _ = new_course(term, math, "M1")
    listed = math.client.get("/courses")
    expect listed.int_at("items.size") == 1 and listed.text_at("items.0.code") == "M1"
    expect registrar().get("/courses").int_at("items.size") == 2
  })
}
