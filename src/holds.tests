import keys { KeyChecks }
import server/scenarios
import ./campus { lift_hold, new_person, place_hold, with_campus }

with scenarios
with Keys, KeyChecks = campus.test_keys()

test "a clerk places a hold, and lifts it once" {
  with_campus(school => {
    (ann, clerk) = (school.ann, school.clerk)
    hold = place_hold(clerk, ann)
    expect ann.client.get("/students/{ann.id}").text_at("holds.0.reason") == "Library fine"
    expect lift_hold(clerk, new_person("Bo", "student"), hold).status() == 404
    expect lift_hold(clerk, ann, hold).status() == 204
    expect lift_hold(clerk, ann, hold).status() == 404
    expect ann.client.get("/students/{ann.id}").int_at("holds.size") == 0
  })
}

test "students and departments neither place nor lift holds" {
  with_campus(school => {
    hold = place_hold(school.clerk, school.ann)
    for person in [school.ann, school.math] {
      expect lift_hold(person, school.ann, hold).status() == 403
      expect person.client.post("/students/{school.ann.id}/holds", `{"reason":"x"}`).status() == 403
    }
  })
}
