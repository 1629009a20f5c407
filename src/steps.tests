// The steps that scenes share. They run the real server on a simulated network, disk and clock.
import json { Json }
import server/scenarios { Reply, TestClient, as_user, checkpoint }
import ./main

const team_token = "a-token-for-the-design-system-team"

pub fn with_server(scene: fn()) {
  scenarios.run(main.main, settings: ["TEAM_TOKENS=team:{team_token}"], () => {
    since = checkpoint()
    scene()

    // No reply would show that the nightly job had tried to break a rule, and been stopped.
    expect not since.was_logged("State.rules rejected a change")
  })
}

pub fn team() -> TestClient {
  as_user("team").with_header("authorization", "Bearer {team_token}")
}

pub const quarterly = `{"billing_dates":["2026-10-01","2027-01-01","2027-04-01","2027-07-01"],`
  + `"terms":[{"from":"2026-10-01","price":270.00}]}`

pub fn with_key(person: Str) -> TestClient {
  key = team().post("/people/{person}/key", "").text_at("key")
  as_user(person).with_header("authorization", "Bearer {key}")
}

pub fn add_people(since: Str, ids: [Str]) {
  people = ids.map(id => json.object().put("id", id).put("editor_since", since).finish())
  expect team().post("/people", "\{\"people\":[{people.join(",")}]}").status() == 204
}

pub fn set_library(name: Str, maintainers: [Text], since: Str = "2026-10-01") -> Reply {
  body = json.object().put("maintainers", maintainers).put("since", since).finish()
  team().put("/libraries/{name}", body)
}

pub fn load(rows: Str, query: Str = "") -> Reply {
  team().post("/activity{query}", "person,date\n{rows}", :text)
}

pub fn set_policy(policy: Str) { expect team().put("/policy", policy).status() == 204 }

pub fn try_policy(policy: Str, dates: Str = "") -> Reply {
  team().post("/replays", "\{\"policy\":{policy}{dates}}")
}

// Returns how many licenses are paid for, and how many of those are free.
pub fn licenses() -> (Int, Int) {
  reply = team().get("/licenses")
  (reply.int_at("paid"), reply.int_at("free"))
}

pub data FeedItem {
  date: Text,
  kind: Text,
  person: Text? = none,
  due: Text? = none,
  license: Text? = none,
  by: Int? = none,
  handed_back: Bool? = none,
}

data Feed is Json { events: List<FeedItem> }

pub fn events(after: Int) -> List<FeedItem> {
  json.decode<Feed>(team().get("/events?after={after}&limit=1000").body).events
}
