import keys { KeyChecks }
import server/scenarios { TestClient, anonymous }
import ./campus { new_person, registrar, with_server, with_token }

with scenarios
with Keys, KeyChecks = campus.test_keys()

test "the registrar adds accounts" {
  with_server(() => {
    ann = `{"name":"Ann","role":"student"}`
    expect anonymous().post("/accounts", ann).status() == 401
    expect registrar().post("/accounts", ann).int_at("id") == 2
    expect registrar().post("/accounts", `{"name":" ","role":"student"}`).status() == 400
    expect registrar().post("/accounts", `{"name":"Bo","role":"dean"}`).status() == 400
  })
}

test "a registrar lists the accounts, with no token or hash" {
  with_server(() => {
    _ = new_person("Ann", "student")
    rae = new_person("Rae", "registrar")
    first = `{"id":1,"name":"Registrar","role":"registrar"}`
    ann = `{"id":2,"name":"Ann","role":"student"}`
    second = `{"id":3,"name":"Rae","role":"registrar"}`
    expect rae.client.get("/accounts").json_at("items") == "[{first},{ann},{second}]"
    expect registrar().get("/accounts?role=registrar").json_at("items") == "[{first},{second}]"

    page = registrar().get("/accounts?role=registrar&limit=1")
    expect page.json_at("items") == "[{first}]"
    expect registrar()
        .get("/accounts?role=registrar&limit=1&after={page.text_at("next")}")
        .json_at("items")
      == "[{second}]"
    expect registrar().get("/accounts?role=dean").status() == 400
    expect anonymous().get("/accounts").status() == 401
  })
}

test "only a registrar adds and lists accounts, and hands out tokens" {
  with_server(() => {
    for role in ["student", "department", "clerk"] {
      person = new_person(role, role)
      expect person.client.post("/accounts", `{"name":"Bo","role":"registrar"}`).status() == 403
      expect person.client.get("/accounts").status() == 403
      expect person.client.post("/accounts/1/token", "").status() == 403
    }
  })
}

test "a new token ends the last one" {
  with_server(() => {
    deputy = new_person("Deputy", "registrar")
    expect deputy.client.post("/accounts/99/token", "").status() == 404
    expect registrar().post("/accounts/{deputy.id}/token", "").status() == 201
    expect deputy.client.post("/accounts/99/token", "").status() == 401
  })
}

test "whoever had a leaked ADMIN_TOKEN is shut out once it's changed" {
  with_server(() => {
    reply = registrar().post("/accounts/1/token", "")
    expect reply.status() == 409 and reply.text_at("code") == "token_is_a_setting"
    Keys.put("ADMIN_TOKEN", "a token that hasn't leaked".bytes)
    scenarios.start([])
    expect with_token("registrar", "a token that hasn't leaked").get("/terms").status() == 200
    expect registrar().get("/terms").status() == 401
  })
}

// The first of these is the first registrar.
type Holder = first | registrar | clerk | department | student
type Renewal = by_request(Holder) | by_setting

test "only an account's latest token works, however it was replaced" (renewals: [Renewal; 6]) {
  set_time_limit(120s)
  with_server(() => {
    var latest =
      [registrar()] + Holder.all[1..].map(role => new_person(role.name, role.name).client)
    var ended = List<TestClient>()
    for at, renewal in renewals {
      (holder, token) = match renewal {
        :by_request(account) => {
          reply = latest[0].post("/accounts/{Int(account) + 1}/token", "")
          if account is :first and reply.status() == 409 { continue }
          (account, reply.text_at("token"))
        }
        :by_setting => {
          setting = "the setting after change {at}"
          Keys.put("ADMIN_TOKEN", setting.bytes)
          scenarios.start([])
          (Holder.first, setting)
        }
      }

      ended.push(replace(edit latest[Int(holder)], with_token(holder.name, token)))
      for client in latest { expect client.get("/terms").status() == 200 }
      for client in ended { expect client.get("/terms").status() == 401 }
    }
  })
}
