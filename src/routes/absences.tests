// Scenes about leave and leavers. Each starts on 2027-03-01, and a date with no year is in 2027.
import json
import time
import server/scenarios { Reply, day, kill, start, wait, write }
import /src/steps { add_people, load, quarterly, set_policy, team, with_key, with_server }

with scenarios

const stopped = `{"reclaim":"stopped"}`

fn in_full(date: Str) -> Text {
  if date.size == 5 { "2027-{date}" } else { date }
}

// Ana and Bia are editors who last edited on February 26.
fn set_up(policy: Str? = stopped) {
  expect team().put("/contract", quarterly).status() == 204
  add_people("2026-10-01", ["ana", "bia"])
  expect load("ana,2027-02-26\nbia,2027-02-26\n").status() == 200
  if policy is some(given) { set_policy(given) }
}

fn try_recording(person: Str, from: Str, back_on: Str? = none, known_on: Str? = none) -> Reply {
  var body = json.object().put("from", in_full(from))
  if back_on is some(date) { body = body.put("back_on", in_full(date)) }
  if known_on is some(date) { body = body.put("known_on", in_full(date)) }
  team().put("/people/{person}/absence", body.finish())
}

fn away(person: Str, from: Str, back_on: Str? = none, known_on: Str? = none) {
  expect try_recording(person, from, back_on, known_on).status() == 204
}

fn cancel(person: Str, query: Str = "") {
  expect team().delete("/people/{person}/absence{query}").status() == 204
}

// Lets the days pass up to a date. Each morning, loads a file with no rows.
fn pass_until(date: Str) {
  while "{time.date(Clock.now())}" < in_full(date) {
    wait(day)
    expect load("").status() == 200
  }
}

// Returns one field of what the team sees of Ana, as JSON.
fn anas(field: Str) -> Text { team().get("/people").json_at("people.0.{field}") }

test "a person has one absence, which outlasts a crash and can be replaced or cancelled" {
  with_server(() => {
    set_up()
    cancel("ana")
    expect anas("absence") == "null"
    away("ana", "03-03", "04-12")
    kill()
    start([])
    expect anas("absence") == `{"from":"2027-03-03","back_on":"2027-04-12"}`
    expect team().get("/people").json_at("people.1.absence") == "null"
    away("ana", "03-05", known_on: "02-01")
    expect anas("absence") == `{"from":"2027-03-05","back_on":null}`
    cancel("ana", each("", "?known_on=2027-03-01", "?known_on=2027-01-01"))
    expect anas("absence") == "null"
  })
}

test "an absence with a bad date or a misspelled name is refused, and changes nothing" {
  with_server(() => {
    set_up()
    away("ana", "2026-10-02", "2026-10-03")
    for reply in [
      try_recording("ana", "03-20", "03-20"),
      try_recording("ana", "03-20", "03-19"),
      try_recording("ana", "2026-10-01"),
      try_recording("ana", "03-20", known_on: "03-02"),
      team().put("/people/ana/absence", `{"back_on":"2027-04-12"}`),
      team().put("/people/ana/absence", `{"from":"2027-03-03","back":"2027-04-12"}`),
      team().delete("/people/ana/absence?known_on=2027-03-02"),
      team().delete("/people/ana/absence?known_on="),
      team().delete("/people/ana/absence?known=2027-01-01"),
    ] {
      expect reply.status() == 400
    }

    expect anas("absence") == `{"from":"2026-10-02","back_on":"2026-10-03"}`
    expect try_recording("zoe", "03-20").status() == 404
    expect team().delete("/people/zoe/absence").status() == 404
  })
}

test "someone is away from their first day through the day before they're back" {
  with_server(() => {
    set_up(policy: none)
    away("ana", "03-03", "04-12")
    for (date, is_away) in [("03-02", false), ("03-03", true), ("04-11", true), ("04-12", false)] {
      pass_until(date)
      expect anas("is_away") == "{is_away}"
      expect team().get("/people").json_at("people.1.is_away") == "false"
    }
  })
}

type Sign = request | edit_of_today | edit_of_yesterday

test "an edit or a request ends an absence only if it's from the first day on" {
  (sign, date) = (each(Sign.all), each("03-02", "03-03"))
  with_server(() => {
    set_up(policy: none)
    away("ana", "03-03")
    pass_until(date)
    if sign is :request {
      expect team().post("/people/ana/license", "").status() == 200
    }

    if sign is :edit_of_yesterday { wait(day) }
    if sign is not :request { expect load("ana,{in_full(date)}\n").status() == 200 }
    pass_until("03-03")
    expect anas("is_away") == "{date == "03-02"}"
  })
}

test "getting a license back for an edit from before an absence doesn't end it" {
  with_server(() => {
    set_up(`{"reclaim":"stopped","stopped_after_days":2}`)
    away("ana", "03-09")
    pass_until("03-10")
    expect anas("role") == `"viewer"`
    expect load("ana,2027-03-05\n").status() == 200
    expect anas("role") == `"editor"` and anas("idle_days") == "0" and anas("is_away") == "true"
  })
}

test "a leaver's key is refused from their first day away, for as long as the record stands" {
  with_server(() => {
    set_up(policy: none)
    (ana, bia) = (with_key("ana"), with_key("bia"))
    away("ana", "03-03")
    away("bia", "03-03", "04-12")
    pass_until("03-02")
    expect ana.get("/me").json_at("absence") == `{"from":"2027-03-03","back_on":null}`
    pass_until("03-03")
    expect ana.get("/me").status() == 401 and ana.post("/me/license", "").status() == 401
    expect bia.get("/me").json_at("is_away") == "true"
    expect bia.post("/me/license", "").status() == 200

    expect team().post("/people/ana/license", "").status() == 200 and anas("is_away") == "false"
    expect ana.get("/me").status() == 401
    cancel("ana")
    expect ana.get("/me").json_at("absence") == "null"
  })
}

test "a key whose holder leaves while its request is arriving changes nothing" {
  with_server(() => {
    set_up()
    key = team().post("/people/ana/key", "").text_at("key")
    head = "POST /me/license HTTP/1.1\r\nhost: localhost\r\nauthorization: Bearer {key}\r\n"
    _ = write("ana", "{head}content-type: application/json\r\ncontent-length: 2\r\n\r\n", 1s)
    away("ana", "03-01")
    expect write("ana", `{}`, 1s)[0].status() == 401 and anas("is_away") == "true"
  })
}
