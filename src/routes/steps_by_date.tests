// The steps of scenes about Ana and Bia. Each starts on 2027-03-01, and a date with no year is in
// 2027.
import json
import time
import server/scenarios { Reply, day, wait }
import /src/steps { add_people, events, load, quarterly, set_policy, team }

pub const stopped = `{"reclaim":"stopped"}`

pub fn in_full(date: Str) -> Text {
  if date.size == 5 { "2027-{date}" } else { date }
}

// Ana and Bia are editors, who by default last edited on February 26.
pub fn set_up(policy: Str? = stopped, edits: Str = "ana,2027-02-26\nbia,2027-02-26\n") {
  expect team().put("/contract", quarterly).status() == 204
  add_people("2026-10-01", ["ana", "bia"])
  expect load(edits).status() == 200
  if policy is some(given) { set_policy(given) }
}

pub fn try_recording(person: Str, from: Str, back_on: Str? = none, known_on: Str? = none) -> Reply {
  var body = json.object().put("from", in_full(from))
  if back_on is some(date) { body = body.put("back_on", in_full(date)) }
  if known_on is some(date) { body = body.put("known_on", in_full(date)) }
  team().put("/people/{person}/absence", body.finish())
}

pub fn away(person: Str, from: Str, back_on: Str? = none, known_on: Str? = none) {
  expect try_recording(person, from, back_on, known_on).status() == 204
}

// Lets the days pass up to a date. Each morning, loads a file with no rows.
pub fn pass_until(date: Str) {
  while "{time.date(Clock.now())}" < in_full(date) {
    wait(day)
    expect load("").status() == 200
  }
}

// Returns the events but for people's being added, as lines such as "03-03 notice_given ana 03-10".
pub fn feed() -> List<Text> {
  events(0).filter(it => it.kind != "imported").map(it => {
    (by, handed_back) = (it.by.map(n => "{n}"), it.handed_back.map(flag => "handed_back={flag}"))
    details = [it.person, it.due, it.license, by, handed_back].filter_map(part => copy part)
    "{it.date} {it.kind} {details.join(" ")}".replace("2027-", "")
  })
}

// Returns one field of what the team sees of Ana, as JSON.
pub fn anas(field: Str) -> Text { team().get("/people").json_at("people.0.{field}") }
