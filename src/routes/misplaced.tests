// Scenes about a date that's sent in the wrong place. Each starts on 2027-03-01.
import server/scenarios { Reply }
import /src/steps { team, try_policy, with_key, with_server }
import ./steps_by_date { anas, away, set_up }

with scenarios

fn is_bad_query(reply: Reply) -> Bool {
  reply.status() == 400 and reply.text_at("error") == "bad_query"
}

fn cost() -> Text { try_policy(`{"reclaim":"nobody"}`).json_at("proposed.cost") }

test "an absence's known_on is refused in the query of PUT, and in the body of DELETE" {
  with_server(() => {
    set_up(policy: none, edits: "ana,2026-10-05\nbia,2027-02-26\n")
    path = "/people/ana/absence"
    expect is_bad_query(team().put("{path}?known_on=2026-12-01", `{"from":"2026-12-01"}`))
    expect anas("absence") == "null"
    away("ana", "2026-12-01", known_on: "2026-12-01")
    expect cost() == "717.00"

    expect team().call("DELETE", path, `{"known_on":"2026-12-01"}`).status() == 400
    expect anas("absence") == `{"from":"2026-12-01","back_on":null}`
    expect team().delete("{path}?known_on=2026-12-01").status() == 204
    expect cost() == "894.00"
  })
}

// All that the team can see.
fn everything() -> List<Text> {
  ["/people", "/libraries", "/licenses", "/events"].map(path => copy team().get(path).body)
    + [cost()]
}

test "a date in a query that doesn't take it is refused, and changes nothing" {
  with_server(() => {
    set_up()
    away("ana", "03-03")
    before = everything()
    for reply in [
      team().put("/libraries/icons?since=2026-10-01", `{"maintainers":["ana"]}`),
      team().post("/people?editor_since=2026-10-01", `{"people":[{"id":"caio"}]}`),
      team().post("/replays?from=2027-01-01", `{"policy":{"reclaim":"stopped"}}`),
      team().post(
        "/activity?through=2027-02-28&known_on=2027-02-27",
        "person,date\nana,2027-02-27\n",
        :text,
      ),
      team().delete("/people/ana/absence?known_on=2027-02-27&from=2027-02-27"),
      team().put("/people/ana/absence?from=2027-03-05", `{}`),
    ] {
      expect is_bad_query(reply)
    }

    expect everything() == before
  })
}

test "a request for a license may have any query" {
  with_server(() => {
    set_up()
    expect with_key("ana").post("/me/license?source=mail", "").status() == 200
  })
}
