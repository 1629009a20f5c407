// Scenes about recording a library's past. Each starts on 2027-03-01, and a date with no year is in
// 2027.
import server/scenarios { Reply }
import /src/steps {
  ana_stopped, anas, feed, pass_until, put_library, put_policy, set_up, stopped, team, try_library,
  try_replay, with_server,
}

with scenarios

// Ana has stopped, but has been the only maintainer of icons since February 1.
fn set_up_icons() {
  set_up(ana_stopped, policy: none)
  put_library("icons", ["ana"], "02-01")
  put_policy(stopped)
}

fn expect_later_handover(reply: Reply) {
  expect reply.status() == 409 and reply.text_at("error") == "later_handover"
  expect reply.text_at("message").contains("oldest first")
}

fn maintainers() -> Text { team().get("/libraries").json_at("libraries.0.maintainers") }

test "other maintainers can't be backdated to before a library's latest handover" {
  with_server(() => {
    set_up_icons()
    before = try_replay().body
    expect_later_handover(try_library("icons", ["bia"], "2026-10-01"))
    expect_later_handover(try_library("icons", ["ana", "bia"], "01-31"))
    expect_later_handover(try_library("icons", [], "01-31"))
    expect try_replay().body == before
    pass_until("03-09")
    expect maintainers() == `["ana"]` and anas("role") == `"editor"` and feed() == []
  })
}

test "a retired library can't be given maintainers from before it was retired" {
  with_server(() => {
    set_up_icons()
    put_library("icons", [], "02-10")
    expect_later_handover(try_library("icons", ["ana"], "02-09"))
  })
}

test "the latest handover can be corrected from its own day" {
  with_server(() => {
    set_up_icons()
    put_library("icons", ["bia"], "02-01")
    expect feed() == ["03-01 notice_given ana 03-08"]
    put_library("icons", ["bia"], "2026-10-01")
  })
}

test "the same people can be backdated, in any order" {
  with_server(() => {
    set_up_icons()
    put_library("icons", ["ana", "bia"], "02-10")
    put_library("icons", ["bia", "ana", "bia"], "2026-10-01")
  })
}

test "a library's history goes in oldest first, once today's maintainers are backdated" {
  with_server(() => {
    set_up_icons()
    put_library("icons", ["ana"], "2026-10-01")
    put_library("icons", ["bia"], "2026-10-01")
    put_library("icons", ["ana"], "02-01")
    expect maintainers() == `["ana"]` and anas("downgrade_on") == "null"
    expect try_replay().json_at("people.0.downgraded_on") == `["2026-12-12"]`
  })
}

test "an unknown maintainer is reported before a later handover" {
  with_server(() => {
    set_up_icons()
    expect try_library("icons", ["zeca"], "2026-10-01").text_at("error") == "unknown_person"
  })
}
