// Scenes about shared libraries.
import tasks
import time
import server/scenarios { Reply, day, wait }
import /src/steps {
  Cast, add_editors, add_many, all_stopped, ana_stopped, anas, away, both_active, feed, in_full,
  jump_to, licenses, load, only_ana_active, pass_until, put_library, put_policy, set_up, stopped,
  stopped_and_monthly, team, three_rhythms, try_library, try_recording, try_replay, with_server,
}

with scenarios

// Keeping an editor

test "a library is maintained by people who have been added" {
  with_server(() => {
    add_editors("2026-10-01", ["ana", "bia"])
    expect try_library("icons", ["ana", "zeca"]).text_at("error") == "unknown_person"
    expect try_library("icons", ["ana"], "03-02").text_at("error") == "future"
    put_library("icons", ["ana"])
    put_library("icons", ["bia", "bia"], "01-01")
    expect team().get("/libraries").json_at("libraries")
      == `[{"name":"icons","maintainers":["bia"],"editors":["bia"],"needs_cover":false}]`
  })
}

test "a library has at most 100 maintainers" {
  with_server(() => {
    set_up()
    everyone = both_active.people + add_many(99)
    expect try_library("icons", everyone[..100]).status() == 204
    expect try_library("icons", everyone).status() == 400
  })
}

test "a library's only editor is kept until it has another" {
  with_server(() => {
    set_up(three_rhythms)
    put_library("icons", ["caio"])
    jump_to("03-11")
    expect team().get("/people").json_at("people.2.is_only_editor") == "true"
    put_library("icons", ["caio", "ana"], "03-11")
    jump_to("03-18")
    expect feed()[1..]
      == ["03-01 notice_withdrawn caio", "03-11 notice_given caio 03-18", "03-18 downgraded caio"]
  })
}

test "the nightly review gives notice to someone whose library has another editor again" {
  with_server(() => {
    set_up(three_rhythms, policy: none)
    put_library("icons", ["bia", "caio"])
    put_policy(stopped_and_monthly)
    jump_to("03-08")
    expect team().post("/people/caio/license", "").text_at("outcome") == "restored"
    wait(day)
    expect feed()[5..] == ["03-09 notice_given bia 03-16"]
  })
}

test "every library keeps an editor, wherever it comes in the list" {
  with_server(() => {
    set_up(three_rhythms, policy: none)
    for name in ["buttons", "icons", "logos"] { put_library(name, ["ana"]) }
    put_library(each("buttons", "icons", "logos"), ["bia", "caio"])
    put_policy(stopped_and_monthly)
    jump_to("03-08")
    expect feed()[2..] == ["03-08 downgraded caio", "03-08 notice_withdrawn bia"]
  })
}

// Getting an editor back

test "a library that's handed to viewers gets back the one who has been idle least" {
  with_server(() => {
    set_up(all_stopped, icons: ["ana"])
    pass_until("03-08")
    expect feed()[2..] == ["03-08 downgraded caio", "03-08 downgraded bia"]

    put_library("icons", ["bia", "caio"], "03-08")
    expect feed()[4..] == ["03-08 restored bia reused", "03-08 notice_given ana 03-15"]
    expect team().get("/libraries").json_at("libraries.0.editors") == `["bia"]`
    expect team().get("/people").int_at("people.1.idle_days") == 153 and licenses() == (3, 1)

    put_library("icons", ["ana"], "03-08")
    expect feed()[6..] == ["03-08 notice_withdrawn ana", "03-08 notice_given bia 03-15"]
  })
}

test "of viewers who are equally idle, a library gets back the id that sorts last" {
  maintainers: List<Text> = each(["bia", "caio"], ["caio", "bia"])
  with_server(() => {
    equally_idle = Cast { ..all_stopped, edits: all_stopped.edits.replace("10-05", "10-01") }
    set_up(equally_idle, icons: ["ana"])
    pass_until("03-08")
    put_library("icons", maintainers, "03-08")
    expect feed()[4..] == ["03-08 restored caio reused", "03-08 notice_given ana 03-15"]
  })
}

test "a handover reuses a license that's due that day only if the day's load came first" {
  is_loaded_first = each(true, false)
  with_server(() => {
    set_up(three_rhythms)
    jump_to("03-08")
    add_editors("03-08", ["davi"])
    put_policy(stopped_and_monthly)
    wait(day * 7)
    if is_loaded_first { load("ana,2027-03-14\n") }
    put_library("icons", ["caio"], "03-15")
    load("ana,2027-03-14\n")
    expect feed()[4..]
      == if is_loaded_first {
        ["03-15 downgraded bia", "03-15 restored caio reused"]
      } else {
        ["03-15 restored caio bought", "03-15 downgraded bia"]
      }
  })
}

// Maintainers who are away

// Lets the days pass up to a date, and returns those on which the library needed cover.
fn days_needing_cover(until: Str) -> List<Text> {
  var dates = List<Text>()
  while "{time.date(Clock.now())}" < in_full(until) {
    date = "{time.date(Clock.now() + day)}"
    pass_until(date)
    if team().get("/libraries").json_at("libraries.0.needs_cover") == "true" { dates.push(date) }
  }

  dates
}

test "a library gets another editor while its own is away" {
  with_server(() => {
    set_up(only_ana_active, icons: ["ana", "bia", "caio"])
    away("ana", "03-15", "04-12")
    expect days_needing_cover(until: "03-16") == []
    expect team().get("/people").json_at("people.1.is_only_editor") == "false"
    expect days_needing_cover(until: "04-13") == []
    expect feed()[2..] == [
      "03-08 downgraded caio",
      "03-08 downgraded bia",
      "03-15 restored bia reused",
      "03-15 notice_given ana 03-22",
      "03-22 downgraded ana",
      "04-01 licenses_changed -2",
      "04-12 restored ana bought",
      "04-12 notice_given bia 04-19",
    ]
  })
}

test "a library's only maintainer is kept while away, and it needs cover" {
  with_server(() => {
    set_up(only_ana_active, icons: ["ana"])
    away("ana", "03-15", "04-12")
    dates = days_needing_cover(until: "04-13")
    expect dates.size == 28 and dates[0] == "2027-03-15" and dates[27] == "2027-04-11"
    expect feed()[4..] == ["04-01 licenses_changed -2"]
  })
}

test "a library's only editor who isn't away is spared, even on the day that they're due" {
  with_server(() => {
    set_up(only_ana_active, icons: ["ana", "caio"])
    pass_until("03-07")
    away("ana", "03-08")
    pass_until("03-15")
    expect feed()[2..] == [
      "03-08 notice_given ana 03-15",
      "03-08 notice_withdrawn caio",
      "03-08 downgraded bia",
      "03-15 downgraded ana",
    ]
  })
}

test "a library that's handed to viewers gets back one who is away only if all of them are" {
  is_caio_away = each(false, true)
  with_server(() => {
    set_up(only_ana_active, icons: [])
    expect days_needing_cover(until: "03-08") == []
    away("bia", "03-08")
    if is_caio_away { away("caio", "03-08") }
    put_library("icons", ["bia", "caio"], "03-08")
    expect feed()[4..] == ["03-08 restored {if is_caio_away { "bia" } else { "caio" }} reused"]
    expect team().get("/libraries").json_at("libraries.0.needs_cover") == "{is_caio_away}"
  })
}

test "when a library's editors go away at once, whatever fails, it keeps one who hasn't" {
  set_time_limit(120s)
  with_server(() => {
    set_up(only_ana_active, icons: ["ana", "bia", "caio"])
    pass_until("03-08")
    leavers = ["ana", "bia"]
    replies = simulate(() => tasks.map_index(2, i => try_recording(leavers[i], "03-08")))
    people = team().get("/people")
    for i, reply in replies {
      if reply.end is :status(204) { expect people.json_at("people.{i}.is_away") == "true" }
    }

    expect [0, 1, 2].any(i => {
      people.text_at("people.{i}.role") == "editor"
        and people.json_at("people.{i}.is_away") == "false"
    })

    expect licenses().0 == 3
  })
}

// Recording a library's past

// Ana has stopped, but has been the only maintainer of icons since February 1.
fn set_up_icons() {
  set_up(ana_stopped, policy: none)
  put_library("icons", ["ana"], "02-01")
  put_policy(stopped)
}

fn expect_later_handover(reply: Reply) {
  expect reply.status() == 409 and reply.text_at("error") == "later_handover"
  expect reply.text_at("message").contains("oldest first")
}

fn maintainers() -> Text { team().get("/libraries").json_at("libraries.0.maintainers") }

test "other maintainers can't be backdated to before a library's latest handover" {
  with_server(() => {
    set_up_icons()
    before = try_replay().body
    expect_later_handover(try_library("icons", ["bia"], "2026-10-01"))
    expect_later_handover(try_library("icons", ["ana", "bia"], "01-31"))
    expect_later_handover(try_library("icons", [], "01-31"))
    expect try_replay().body == before
    pass_until("03-09")
    expect maintainers() == `["ana"]` and anas("role") == `"editor"` and feed() == []
  })
}

test "a retired library can't be given maintainers from before it was retired" {
  with_server(() => {
    set_up_icons()
    put_library("icons", [], "02-10")
    expect_later_handover(try_library("icons", ["ana"], "02-09"))
  })
}

test "the latest handover can be corrected from its own day" {
  with_server(() => {
    set_up_icons()
    put_library("icons", ["bia"], "02-01")
    expect feed() == ["03-01 notice_given ana 03-08"]
    put_library("icons", ["bia"], "2026-10-01")
  })
}

test "the same people can be backdated, in any order" {
  with_server(() => {
    set_up_icons()
    put_library("icons", ["ana", "bia"], "02-10")
    put_library("icons", ["bia", "ana", "bia"], "2026-10-01")
  })
}

test "a library's history goes in oldest first, once today's maintainers are backdated" {
  with_server(() => {
    set_up_icons()
    put_library("icons", ["ana"], "2026-10-01")
    put_library("icons", ["bia"], "2026-10-01")
    put_library("icons", ["ana"], "02-01")
    expect maintainers() == `["ana"]` and anas("downgrade_on") == "null"
    expect try_replay().json_at("people.0.downgraded_on") == `["2026-12-12"]`
  })
}

test "an unknown maintainer is reported before a later handover" {
  with_server(() => {
    set_up_icons()
    expect try_library("icons", ["zeca"], "2026-10-01").text_at("error") == "unknown_person"
  })
}
