// The steps that scenes share. A scene runs the real server on a simulated network, disk and clock.
// It starts on Monday 2027-03-01, at six in the morning in Brazil.
//
// A step whose name starts with `try_` returns the reply, and the others expect the call to
// succeed. A step's date may leave out its year, which is then 2027.
import json { Json }
import time
import server/scenarios { Reply, TestClient, as_user, checkpoint, day, wait, write }
import ./main

// Opening a scene

const team_token = "a-token-for-the-design-system-team"

pub fn with_server(scene: fn()) {
  scenarios.run(main.main, settings: ["TEAM_TOKENS=team:{team_token}"], () => {
    since = checkpoint()
    scene()

    // No reply would show that the nightly job had tried to break a rule, and been stopped.
    expect not since.was_logged("State.rules rejected a change")
  })
}

pub const quarterly = `{"billing_dates":["2026-10-01","2027-01-01","2027-04-01","2027-07-01"],`
  + `"terms":[{"from":"2026-10-01","price":270.00}]}`

pub const stopped = `{"reclaim":"stopped"}`
pub const stopped_and_monthly = `{"reclaim":"stopped_and_monthly"}`
pub const waits_for_billing = `{"reclaim":"stopped","waits_for_billing":true}`

// The editors that a scene starts with, and the rows of their first load.
pub data Cast { people: List<Text> = ["ana", "bia"], since: Text = "2026-10-01", edits: Text }

pub const both_active = Cast { edits: "ana,2027-02-26\nbia,2027-02-26\n" }
pub const ana_stopped = Cast { edits: "ana,2026-10-05\nbia,2027-02-26\n" }
pub const ana_never_edited = Cast { edits: "bia,2027-02-26\n" }

// Ana edits every day, Bia once a month, and Caio stopped in October.
pub const three_rhythms = Cast {
  people: ["ana", "bia", "caio"],
  edits: List.filled_by(28, i => "ana,2027-02-{(i + 1).zero_pad(2)}\n").join("")
    + "bia,2027-01-05\nbia,2027-02-05\ncaio,2026-10-01\n",
}

// Bia and Caio have stopped, and Bia has been idle less.
pub const only_ana_active = Cast {
  people: ["ana", "bia", "caio"],
  edits: "ana,2027-02-26\nbia,2026-10-05\ncaio,2026-10-01\n",
}

// All three have stopped, and Bia has been idle least.
pub const all_stopped = Cast {
  people: ["ana", "bia", "caio"],
  edits: "ana,2026-10-01\nbia,2026-10-05\ncaio,2026-10-01\n",
}

// Opens a scene. `icons` is who has maintained a library of that name since 2026-10-01.
pub fn set_up(
  cast: Cast = both_active,
  policy: Str? = stopped,
  contract: Str = quarterly,
  icons: List<Text>? = none,
) {
  put_contract(contract)
  add_editors(cast.since, cast.people.map(id => id[..]))
  load(cast.edits)
  if icons is some(maintainers) { put_library("icons", maintainers) }
  if policy is some(given) { put_policy(given) }
}

// Leaves Bia and Caio as viewers, with one free license between them, and returns their keys.
pub fn set_up_one_free_license() -> List<TestClient> {
  set_up(three_rhythms, stopped_and_monthly)
  jump_to("03-08")
  add_editors("03-08", ["davi"])
  [with_key("bia"), with_key("caio")]
}

// Callers

pub fn team() -> TestClient {
  as_user("team").with_header("authorization", "Bearer {team_token}")
}

fn new_key(person: Str) -> Text { team().post("/people/{person}/key", "").text_at("key") }

pub fn with_key(person: Str) -> TestClient {
  as_user(person).with_header("authorization", "Bearer {new_key(person)}")
}

pub fn revoke(person: Str) { expect team().delete("/people/{person}/key").status() == 204 }

pub fn hands_back(person: TestClient) {
  reply = person.delete("/me/license")
  expect reply.status() == 200 and reply.body == `{"outcome":"handed_back"}`
}

// Calls /me/license with a new key of the person's, and does something else while the request's
// body is still to come. Returns the reply's status.
pub fn call_slowly(method: Str, person: Str, meanwhile: fn()) -> Int {
  head = "{method} /me/license HTTP/1.1\r\nhost: localhost\r\n"
    + "authorization: Bearer {new_key(person)}\r\n"
    + "content-type: application/json\r\ncontent-length: 2\r\n\r\n"
  _ = write(person, head, 1s)
  meanwhile()
  write(person, `{}`, 1s)[0].status()
}

// The team's calls

pub fn in_full(date: Str) -> Text {
  if date.size == 5 { "2027-{date}" } else { date }
}

pub fn put_contract(contract: Str) { expect team().put("/contract", contract).status() == 204 }

pub fn put_policy(policy: Str) { expect team().put("/policy", policy).status() == 204 }

pub fn add_editors(since: Str, ids: [Str]) {
  people = ids.map(id => json.object().put("id", id).put("editor_since", in_full(since)).finish())
  expect team().post("/people", "\{\"people\":[{people.join(",")}]}").status() == 204
}

// Adds that many more editors today, and returns their ids.
pub fn add_many(count: Int) -> List<Text> {
  ids: List<Text> = List.filled_by(count, i => "p{i}")
  add_editors("{time.date(Clock.now())}", ids.map(id => id[..]))
  ids
}

pub fn try_library(name: Str, maintainers: [Text], since: Str = "2026-10-01") -> Reply {
  body = json.object().put("maintainers", maintainers).put("since", in_full(since)).finish()
  team().put("/libraries/{name}", body)
}

pub fn put_library(name: Str, maintainers: [Text], since: Str = "2026-10-01") {
  expect try_library(name, maintainers, since).status() == 204
}

pub fn try_load(rows: Str, query: Str = "") -> Reply {
  team().post("/activity{query}", "person,date\n{rows}", :text)
}

pub fn load(rows: Str) { expect try_load(rows).status() == 200 }

// Loads rows that end with a `known_on`, which may be empty.
pub fn load_dated(rows: Str) {
  expect team().post("/activity", "person,date,known_on\n{rows}", :text).status() == 200
}

pub fn try_recording(person: Str, from: Str, back_on: Str? = none, known_on: Str? = none) -> Reply {
  var body = json.object().put("from", in_full(from))
  if back_on is some(date) { body = body.put("back_on", in_full(date)) }
  if known_on is some(date) { body = body.put("known_on", in_full(date)) }
  team().put("/people/{person}/absence", body.finish())
}

pub fn away(person: Str, from: Str, back_on: Str? = none, known_on: Str? = none) {
  expect try_recording(person, from, back_on, known_on).status() == 204
}

pub fn cancel(person: Str, query: Str = "") {
  expect team().delete("/people/{person}/absence{query}").status() == 204
}

pub fn try_replay(policy: Str = stopped, from: Str? = none, to: Str? = none) -> Reply {
  var body = json.object().put("policy", json.parse(policy).root().tree())
  if from is some(date) { body = body.put("from", in_full(date)) }
  if to is some(date) { body = body.put("to", in_full(date)) }
  team().post("/replays", body.finish())
}

// Time

// Lets the days pass up to a date. Each morning, loads a file with no rows.
pub fn pass_until(date: Str) {
  while "{time.date(Clock.now())}" < in_full(date) {
    wait(day)
    load("")
  }
}

// Lets the days pass up to a date with nothing loaded. Then loads Ana's edit of the day before.
pub fn jump_to(date: Str) {
  last = time.Date.parse(in_full(date)) else panic("it's a date")
  wait(day * (last.day_number() - time.date(Clock.now()).day_number()))
  load("ana,{time.date(Clock.now() - day)}\n")
}

// What the team sees

// Returns how many licenses are paid for, and how many of those are free.
pub fn licenses() -> (Int, Int) {
  reply = team().get("/licenses")
  (reply.int_at("paid"), reply.int_at("free"))
}

// Returns one field of what the team sees of Ana, as JSON.
pub fn anas(field: Str) -> Text { team().get("/people").json_at("people.0.{field}") }

pub data FeedItem {
  date: Text,
  kind: Text,
  person: Text? = none,
  due: Text? = none,
  license: Text? = none,
  by: Int? = none,
  handed_back: Bool? = none,
}

data Feed is Json { events: List<FeedItem> }

pub fn events(after: Int) -> List<FeedItem> {
  json.decode<Feed>(team().get("/events?after={after}&limit=1000").body).events
}

// Returns the events that follow the first people's being imported, as lines such as
// "03-03 notice_given ana 03-10".
pub fn feed() -> List<Text> {
  all = events(0)
  all[(all.find_where(it => it.kind != "imported") else all.size)..].map(it => {
    (by, handed_back) = (it.by.map(n => "{n}"), it.handed_back.map(flag => "handed_back={flag}"))
    details = [it.person, it.due, it.license, by, handed_back].filter_map(part => copy part)
    "{it.date} {it.kind} {details.join(" ")}".replace("2027-", "")
  })
}

// Returns the dates on which a replay's proposed policy downgrades a person.
pub fn downgrades_of(person: Str, replayed: Reply) -> List<Text> {
  reply = json.parse(replayed.body)
  affected =
    reply.at("people").items().first_where(it => it.at("id").text() == person) else return []
  affected.at("downgraded_on").decode<List<Text>>()
}

// Returns a replay's costs under the proposed policy, the current one, and no reclaiming.
pub fn costs_of(replayed: Reply) -> List<Text> {
  ["proposed", "current", "no_reclaiming"].map(it => replayed.json_at("{it}.cost"))
}
