// Scenes about adding people.
import server/scenarios
import /src/steps {
  FeedItem, add_editors, events, feed, licenses, put_contract, quarterly, team, with_server,
}

with scenarios

test "a new editor takes a license that the contract already pays for" {
  with_server(() => {
    add_editors("2026-10-01", ["ana"])
    with_minimum = quarterly.replace("270.00", `270.00,"minimum_licenses":2`)
    put_contract(with_minimum)
    expect licenses() == (2, 1)

    add_editors("03-01", ["ana", "bia", "caio"])
    expect licenses() == (3, 0)
    expect events(0)[0] == FeedItem { date: "2027-03-01", kind: "imported", person: "ana" }
    expect events(1).size == 3
      and feed()
        == ["03-01 licenses_changed 1", "03-01 added bia reused", "03-01 added caio bought"]

    expect team().get("/events?after=1&limit=1").int_at("events.size") == 1
  })
}

test "adding someone again can only move their date earlier" {
  with_server(() => {
    for since in ["2027-01-01", "2026-10-01", "2027-02-01"] { add_editors(since, ["ana"]) }
    expect team().get("/people").text_at("people.0.editor_since") == "2026-10-01"
  })
}

test "a list of people with one bad date adds nobody" {
  with_server(() => {
    people = `{"people":[{"id":"ana"},{"id":"bia","editor_since":"2027-03-02"}]}`
    expect team().post("/people", people).text_at("error") == "future"
    expect licenses() == (0, 0)
  })
}
