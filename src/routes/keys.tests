// Scenes about a person's key.
import server/scenarios
import /src/steps {
  anas, away, call_slowly, cancel, feed, pass_until, revoke, set_up, team, three_rhythms, with_key,
  with_server,
}

with scenarios

test "a key stops working when it's replaced or revoked" {
  with_server(() => {
    set_up(three_rhythms, policy: none)
    (first, second) = (with_key("bia"), with_key("bia"))
    expect first.get("/me").status() == 401 and second.get("/me").status() == 200
    revoke("bia")
    expect second.post("/me/license", "").status() == 401
    expect team().get("/me").status() == 403
  })
}

test "someone who has no key has none to revoke" {
  with_server(() => {
    set_up()
    expect team().delete("/people/ana/key").status() == 404
  })
}

test "a key that's revoked while its request is arriving changes nothing" {
  with_server(() => {
    set_up(three_rhythms)
    expect call_slowly("POST", "caio", () => revoke("caio")) == 401
    expect feed()[1..] == []
  })
}

test "a leaver's key is refused from their first day away, for as long as the record stands" {
  with_server(() => {
    set_up(policy: none)
    (ana, bia) = (with_key("ana"), with_key("bia"))
    away("ana", "03-03")
    away("bia", "03-03", "04-12")
    pass_until("03-02")
    expect ana.get("/me").json_at("absence") == `{"from":"2027-03-03","back_on":null}`
    pass_until("03-03")
    expect ana.get("/me").status() == 401 and ana.post("/me/license", "").status() == 401
    expect bia.get("/me").json_at("is_away") == "true"
    expect bia.post("/me/license", "").status() == 200

    expect team().post("/people/ana/license", "").status() == 200 and anas("is_away") == "false"
    expect ana.get("/me").status() == 401
    cancel("ana")
    expect ana.get("/me").json_at("absence") == "null"
  })
}

test "a key whose holder leaves while its request is arriving changes nothing" {
  with_server(() => {
    set_up()
    expect call_slowly("POST", "ana", () => away("ana", "03-01")) == 401
    expect anas("is_away") == "true"
  })
}

test "a key that's revoked while its hand-back is arriving changes nothing" {
  with_server(() => {
    set_up()
    expect call_slowly("DELETE", "ana", () => revoke("ana")) == 401
    expect feed() == []
  })
}
