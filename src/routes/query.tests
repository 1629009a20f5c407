// Scenes about a date that's sent in the wrong place.
import json
import server/scenarios { Reply }
import /src/steps { ana_stopped, anas, away, set_up, team, try_replay, with_key, with_server }

with scenarios

fn is_bad_query(reply: Reply) -> Bool {
  reply.status() == 400 and reply.text_at("error") == "bad_query"
}

fn cost() -> Text { try_replay(`{"reclaim":"nobody"}`).json_at("proposed.cost") }

test "an absence's known_on is refused in the query of PUT, and in the body of DELETE" {
  with_server(() => {
    set_up(ana_stopped, policy: none)
    path = "/people/ana/absence"
    expect is_bad_query(team().put("{path}?known_on=2026-12-01", `{"from":"2026-12-01"}`))
    expect anas("absence") == "null"
    away("ana", "2026-12-01", known_on: "2026-12-01")
    expect cost() == "717.00"

    expect team().call("DELETE", path, `{"known_on":"2026-12-01"}`).status() == 400
    expect anas("absence") == `{"from":"2026-12-01","back_on":null}`
    expect team().delete("{path}?known_on=2026-12-01").status() == 204
    expect cost() == "894.00"
  })
}

// All that the team can see.
fn everything() -> List<Text> {
  ["/people", "/libraries", "/licenses", "/events"].map(path => copy team().get(path).body)
    + [cost()]
}

test "a date in a query that doesn't take it is refused, and changes nothing" {
  with_server(() => {
    set_up()
    away("ana", "03-03")
    before = everything()
    for reply in [
      team().put("/libraries/icons?since=2026-10-01", `{"maintainers":["ana"]}`),
      team().post("/people?editor_since=2026-10-01", `{"people":[{"id":"caio"}]}`),
      team().post("/replays?from=2027-01-01", `{"policy":{"reclaim":"stopped"}}`),
      team().post(
        "/activity?through=2027-02-28&known_on=2027-02-27",
        "person,date\nana,2027-02-27\n",
        :text,
      ),
      team().delete("/people/ana/absence?known_on=2027-02-27&from=2027-02-27"),
      team().put("/people/ana/absence?from=2027-03-05", `{}`),
    ] {
      expect is_bad_query(reply)
    }

    expect everything() == before
  })
}

test "a bad query is reported before a bad body, and either before an unknown person" {
  with_server(() => {
    set_up()
    expect is_bad_query(team().put("/people/zoe/absence?x=1", `{"from":"2027-03-03"}`))
    expect is_bad_query(team().put("/people/ana/absence?x=1", "not JSON"))

    body = `{"known_on":"2026-12-01"}`
    expect is_bad_query(team().call("DELETE", "/people/ana/absence?x=1", body))
    for person in ["ana", "zoe"] {
      reply = team().call("DELETE", "/people/{person}/absence", body)
      expect reply.status() == 400 and reply.text_at("error") == "bad_body"
    }
  })
}

test "a request for a license may have any query" {
  with_server(() => {
    set_up()
    expect with_key("ana").post("/me/license?source=mail", "").status() == 200
  })
}

// Each route that takes a date, with a good body, and the parameter that it takes in its query.
table Dated | method: Str | path: Str             | body: Str                          | parameter: Str? {
  record    | "PUT"       | "/people/ana/absence" | `{"from":"2027-03-05"}`            | none
  cancel    | "DELETE"    | "/people/ana/absence" | ""                                 | "known_on"
  library   | "PUT"       | "/libraries/icons"    | `{"maintainers":["ana"]}`          | none
  people    | "POST"      | "/people"             | `{"people":[{"id":"caio"}]}`       | none
  activity  | "POST"      | "/activity"           | "person,date\nana,2027-02-27\n"    | "through"
  replay    | "POST"      | "/replays"            | `{"policy":{"reclaim":"stopped"}}` | none
}

fn Dated.call(self, query: Str) -> Reply {
  team().call(@method, "{@path}?{query}", @body, if self is :activity { :text } else { :json })
}

test "a route that takes a date refuses every other parameter, wherever it is in the query" (
  drawn: Text,
) {
  set_time_limit(5m)
  with_server(() => {
    set_up()
    away("ana", "03-03")
    for route in Dated.all {
      (before, own) = (everything(), route.parameter.map(it => "{it}=2027-02-27") else "")
      for name in [drawn[..], "known_on", "through", "since", "from", "to", "editor_since"] {
        if route.parameter == some(name) { continue }
        other = "{name.percent_encode()}=2027-02-27"
        for query in [other, "{own}&{other}", "{other}&{own}", "{own}&{name.percent_encode()}="] {
          expect is_bad_query(route.call(query))
        }
      }

      expect everything() == before
      expect route.call(own).status() is 200 | 204
    }
  })
}

test "cancelling takes no body but an empty one or an empty object" (drawn: Text) {
  with_server(() => {
    set_up()
    member = json.object().put(drawn, "2027-02-27").finish()
    for body in [
      member[..],
      drawn,
      "",
      `{}`,
      "\{ }\n",
      " ",
      "null",
      "[]",
      `{"known_on":null}`,
      `{}{}`,
    ] {
      away("ana", "03-03")
      is_empty = body.is_empty() or body.words().list().join("") == `{}`
      expect team().call("DELETE", "/people/ana/absence", body).status()
        == if is_empty { 204 } else { 400 }
      expect (anas("absence") == "null") == is_empty
    }
  })
}
