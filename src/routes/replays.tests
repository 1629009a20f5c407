// Scenes about replays.
import server/scenarios { day, wait }
import /src/steps {
  Cast, add_editors, all_stopped, ana_never_edited, away, cancel, costs_of, downgrades_of, feed,
  hands_back, jump_to, licenses, load, load_dated, only_ana_active, pass_until, put_contract,
  put_library, put_policy, quarterly, set_up, stopped, team, three_rhythms, try_replay, with_key,
  with_server,
}

with scenarios

// The reply, and the days that it covers

test "a replay reports the money saved and the lockouts, and changes nothing" {
  with_server(() => {
    set_up(three_rhythms, policy: none)
    reply = try_replay()
    expect reply.text_at("from") == "2026-10-01" and reply.text_at("to") == "2027-02-28"

    // All three are downgraded on December 8, when that quarter is already paid for. In the next,
    // a license costs 3.00 a day, and of the 59 days replayed, Bia needs one for 55 and Ana for 28.
    expect reply.json_at("no_reclaiming.cost") == "1341.00"
    expect reply.json_at("proposed.bills.0.amount") == "810.00"
    expect reply.json_at("proposed.bills.1.amount") == "249.00"
    expect reply.json_at("saved_against_current") == "282.00"
    expect reply.int_at("proposed.downgrades") == 3 and reply.int_at("proposed.lockouts") == 2
    expect reply.json_at("people.1")
      == `{"id":"bia","downgraded_on":["2026-12-08"],"locked_out_on":["2027-01-05"]}`
    expect feed() == [] and licenses() == (3, 0)

    put_policy(stopped)
    gentler = try_replay(`{"reclaim":"nobody"}`)
    expect gentler.json_at("saved_against_current") == "-282.00"
    expect gentler.json_at("saved_against_no_reclaiming") == "0.00"
  })
}

test "a replay refuses days that it has no terms or activity for" {
  with_server(() => {
    expect try_replay().text_at("error") == "no_contract"
    put_contract(quarterly)
    expect try_replay().text_at("error") == "no_activity"
    set_up(three_rhythms, policy: none)
    expect try_replay(to: "2027-03-01").text_at("error") == "no_activity"
    expect try_replay(from: "2026-09-30").text_at("error") == "no_contract"
    expect try_replay(to: "0000-01-01").text_at("error") == "no_contract"
    expect try_replay(from: "2027-03-01").text_at("error") == "bad_dates"
    expect try_replay(from: "2027-02-28").json_at("proposed.cost") == "9.00"
    expect try_replay(to: "2027-01-01").json_at("no_reclaiming.cost") == "819.00"

    put_contract(quarterly.replace("2026-10", "2020-10"))
    expect try_replay().text_at("from") == "2026-03-01"
    expect try_replay(from: "2025-02-28").status() == 200
    expect try_replay(from: "2025-02-27").text_at("error") == "bad_dates"
  })
}

test "a replay says when the earliest loaded edit was, even if it's outside the replay" {
  with_server(() => {
    put_contract(quarterly)
    add_editors("2026-10-01", ["ana"])
    load("")
    expect try_replay().json_at("activity_from") == "null"

    load_dated("ana,2027-03-01,\n")  // This isn't known until tomorrow.
    expect try_replay().text_at("activity_from") == "2027-03-01"

    add_editors("2026-10-01", ["bia"])
    load_dated("bia,2027-01-20,\nbia,2026-11-02,2027-03-01\n")
    expect try_replay(from: "2027-02-01").text_at("activity_from") == "2026-11-02"
  })
}

test "a replay can start on the first day of the calendar" {
  with_server(() => {
    set_up(three_rhythms, policy: none)
    put_contract(quarterly.replace("2026-10-01", "0000-01-01"))
    expect try_replay(to: "0000-01-05").text_at("from") == "0000-01-01"
  })
}

// What was known on each day

test "a replay goes by the day that the file says an edit became known" {
  with_server(() => {
    set_up(three_rhythms, policy: none)

    // Caio edited during the notice that runs out on December 8.
    load_dated("caio,2026-12-05,2026-12-09\n")
    expect downgrades_of("caio", try_replay()) == ["2026-12-08", "2027-02-15"]
    load_dated("caio,2026-12-05,2026-12-08\n")
    expect downgrades_of("caio", try_replay()) == ["2027-02-11"]
  })
}

test "a misspelled known_on doesn't let a replay see an edit early" {
  with_server(() => {
    set_up(three_rhythms, policy: none)
    for header in ["person,date, known_on", "person,date,known_on"] {
      _ = team().post("/activity", "{header}\ncaio,2026-12-05,2026-12-09\n", :text)
    }

    expect downgrades_of("caio", try_replay()) == ["2026-12-08", "2027-02-15"]
  })
}

test "loading an edit again changes a replay only if it has an earlier known_on" {
  with_server(() => {
    put_contract(quarterly)
    add_editors("2026-10-01", ["ana"])
    load_dated("ana,2026-10-01,\nana,2026-12-05,2026-12-20\n")
    expect downgrades_of("ana", try_replay()) == ["2026-12-08", "2027-02-26"]

    before = try_replay().body
    load("ana,2026-12-05\n")
    expect downgrades_of("ana", try_replay()) == ["2026-12-08", "2027-02-26"]
    load_dated("ana,2026-12-05,\nana,2026-12-05,2026-12-21\n")
    expect try_replay().body == before

    load_dated("ana,2026-12-05,2026-12-06\n")
    expect downgrades_of("ana", try_replay()) == ["2027-02-11"]
  })
}

// Ana has stopped by March 1, unless her edit of February 20 is known.
const lone_editor = Cast { people: ["ana"], since: "2026-12-30", edits: "ana,2026-12-30\n" }

test "history that's loaded after the first notice's day doesn't undo a replay's downgrade" {
  with_server(() => {
    set_up(lone_editor)
    pass_until("03-09")
    expect feed() == ["03-01 notice_given ana 03-08", "03-08 downgraded ana"]

    wait(day)
    load("ana,2027-02-20\n")
    expect downgrades_of("ana", try_replay()) == ["2027-03-08"]
    reply = try_replay()
    expect reply.int_at("proposed.lockouts") == 0 and reply.json_at("proposed.cost") == "209.87"
    expect reply.text_at("from") == "2026-10-01" and reply.text_at("activity_from") == "2026-12-30"
  })
}

type InTime = before_any_notice | on_the_day_of_the_notice | with_known_on

test "history counts from the next day if it's loaded in time, or says so" {
  how = each(InTime.all)
  with_server(() => {
    set_up(lone_editor, policy: none)
    if how is not :before_any_notice { put_policy(stopped) }
    if how is :on_the_day_of_the_notice { load("ana,2027-02-20\n") }
    pass_until("03-09")
    wait(day)
    load_dated(match how {
      :before_any_notice => "ana,2027-02-20,\n"
      :on_the_day_of_the_notice => ""
      :with_known_on => "ana,2027-02-20,2027-02-21\n"
    })

    expect try_replay().int_at("proposed.downgrades") == 0
  })
}

test "a replay waits for a late load, as the service would have" {
  with_server(() => {
    set_up(three_rhythms, policy: none)

    // Under this policy Caio's notice is from March 1 to 8, but nothing is loaded until the 11th.
    jump_to("03-11")
    jump_to("03-12")
    expect downgrades_of("caio", try_replay(`{"reclaim":"stopped","stopped_after_days":150}`))
      == ["2027-03-11"]
  })
}

// Libraries

test "a replay protects a library's only editor for just the days that they had it" {
  with_server(() => {
    set_up(three_rhythms, policy: none)
    put_library("buttons", ["ana"])

    // Caio's notice runs out on December 8.
    put_library("icons", ["caio"], "2026-12-09")
    expect downgrades_of("caio", try_replay()) == ["2026-12-08"]
    put_library("icons", ["caio"], "2026-12-08")
    expect downgrades_of("caio", try_replay()) == []
    put_library("icons", ["ana"], "02-01")
    expect downgrades_of("caio", try_replay()) == ["2027-02-08"]
  })
}

test "a replay pays for the editor that a library gets back, and counts no lockout" {
  with_server(() => {
    set_up(all_stopped, policy: none, icons: ["ana"])
    put_library("icons", ["bia", "caio"], "02-01")
    expect ["ana", "bia", "caio"].map(person => downgrades_of(person, try_replay()))
      == [["2027-02-08"], ["2026-12-12"], ["2026-12-08"]]

    reply = try_replay()
    expect reply.int_at("proposed.lockouts") == 0
    expect reply.int_at("proposed.bills.1.license_days") == 87
    expect reply.json_at("proposed.bills.1.amount") == "261.00"
    expect reply.json_at("proposed.cost") == "1071.00"
    expect reply.json_at("saved_against_no_reclaiming") == "270.00"
  })
}

test "libraries get their editors back in order of name, and can share one" {
  is_first = each(true, false)
  with_server(() => {
    set_up(all_stopped, policy: none, icons: ["ana"])
    put_library("icons", ["bia", "caio"], "02-01")
    name = if is_first { "buttons" } else { "type" }
    put_library(name, ["caio"], "02-01")
    expect try_replay().json_at("proposed.cost") == if is_first { "1071.00" } else { "1155.00" }
    expect downgrades_of("bia", try_replay()).join(" ")
      == if is_first { "2026-12-12" } else { "2026-12-12 2027-02-08" }
  })
}

// Absences and handing back

test "a replay bills a return, and doesn't count it as a lockout" {
  with_server(() => {
    set_up()
    away("ana", "03-03", "04-12")
    pass_until("04-13")
    load("ana,2027-04-12\n")
    reply = try_replay()
    expect reply.json_at("people")
      == `[{"id":"ana","downgraded_on":["2027-03-10"],"locked_out_on":[]}]`
    expect reply.int_at("proposed.bills.2.license_days") == 13
    expect reply.json_at("proposed.bills.2.amount") == "38.57"
    expect reply.json_at("proposed.cost") == "1118.57"
    expect reply.json_at("saved_against_no_reclaiming") == "32.64"
  })
}

// Expects Ana's downgrades and the cost under `stopped`, and the cost of reclaiming nobody.
fn expect_replay(downgrades: List<Text>, cost: Text, cost_of_no_reclaiming: Text) {
  reply = try_replay()
  expect downgrades_of("ana", reply) == downgrades
  expect costs_of(reply) == [cost, cost, cost_of_no_reclaiming]
}

test "a replay goes by a leaver's record as it was known on each day" {
  with_server(() => {
    set_up(ana_never_edited)
    away("ana", "2026-12-01")
    expect_replay([], "894.00", "894.00")
    away("ana", "2026-12-01", known_on: "2026-12-20")
    expect_replay(["2026-12-27"], "717.00", "717.00")
    cancel("ana")
    expect_replay(["2026-12-27"], "717.00", "717.00")
    cancel("ana", "?known_on=2026-12-20")
    expect_replay([], "894.00", "894.00")
  })
}

test "a replay has a return if that day's record or the previous day's has it" {
  with_server(() => {
    set_up(ana_never_edited)
    away("ana", "2026-12-01", "02-01", known_on: "2026-12-01")
    away("ana", "2026-12-01", "06-01", known_on: "02-01")
    expect_replay(["2026-12-08", "2027-02-08"], "801.00", "894.00")
    away("ana", "2026-12-01", "06-01", known_on: "01-31")
    expect_replay(["2026-12-08"], "717.00", "894.00")
    away("ana", "2026-12-01", "02-01", known_on: "02-02")
    expect_replay(["2026-12-08"], "717.00", "894.00")
    away("ana", "2026-12-01", "02-01", known_on: "02-01")
    expect_replay(["2026-12-08"], "801.00", "894.00")
  })
}

test "a return from before a replay's first day starts idle days again, if it was known in time" {
  with_server(() => {
    set_up(only_ana_active, icons: [])
    away("ana", "2026-10-02", "2026-12-01", known_on: "2026-12-02")
    expect downgrades_of("ana", try_replay(from: "01-01")) == ["2027-01-08"]
    away("ana", "2026-10-02", "2026-12-01", known_on: "2026-12-01")
    expect downgrades_of("ana", try_replay(from: "01-01")) == ["2027-02-07"]
    expect downgrades_of("ana", try_replay()) == ["2027-02-07"]
  })
}

test "a replay ignores handing back" {
  with_server(() => {
    set_up()
    if each(true, false) { hands_back(with_key("ana")) }
    pass_until("03-10")
    reply = try_replay()
    expect reply.int_at("current.downgrades") == 0 and reply.json_at("current.cost") == "948.00"
  })
}

// Past leavers

const only_bia = `[{"id":"bia","downgraded_on":["2027-05-05"],"locked_out_on":[]}]`

test "a replay doesn't bill someone who left before its first billing period" {
  set_time_limit(120s)
  with_server(() => {
    set_up()
    away("ana", "03-03")
    pass_until("07-01")
    reply = try_replay(from: "04-01", to: "06-30")
    expect costs_of(reply) == ["270.00", "270.00", "270.00"] and reply.json_at("people") == only_bia
    expect reply.int_at("no_reclaiming.downgrades") == 0

    earlier = try_replay(from: "03-15", to: "03-31")
    expect earlier.json_at("people.0.downgraded_on") == `["2027-03-22"]`
    expect earlier.json_at("proposed.cost") == "102.00"
  })
}

test "a replay bills a past leaver whom a library needs" {
  set_time_limit(120s)
  with_server(() => {
    set_up()
    put_library("icons", ["ana"])
    away("ana", "03-03")
    pass_until("07-01")
    reply = try_replay(from: "04-01", to: "06-30")
    expect costs_of(reply) == ["540.00", "540.00", "540.00"] and reply.json_at("people") == only_bia
  })
}

test "a replay bills a leaver whose leaving wasn't known on its first day" {
  set_time_limit(120s)
  with_server(() => {
    set_up()
    pass_until("04-02")
    away("ana", "03-03")
    pass_until("07-01")
    reply = try_replay(from: "04-01", to: "06-30")
    expect costs_of(reply) == ["540.00", "540.00", "540.00"]
    expect reply.json_at("people.0.downgraded_on") == `["2027-04-09"]`
  })
}

test "a past leaver who comes to edit in a replay is locked out" {
  set_time_limit(120s)
  with_server(() => {
    set_up()
    away("ana", "03-03")
    pass_until("05-11")
    load("ana,2027-05-10\n")
    pass_until("07-01")
    reply = try_replay(from: "04-01", to: "06-30")
    expect reply.json_at("people.0")
      == `{"id":"ana","downgraded_on":[],"locked_out_on":["2027-05-10"]}`
    expect costs_of(reply) == ["270.00", "270.00", "424.29"]
    expect reply.int_at("no_reclaiming.bills.0.license_days") == 143
  })
}

// Returns the license-days of April 1 to 10, when nobody but leavers is reclaimed.
fn early_april() -> Int {
  pass_until("04-11")
  try_replay(from: "04-01", to: "04-10").int_at("no_reclaiming.bills.0.license_days")
}

test "a replay starts without only a leaver who left before the billing date" {
  (from, back_on, license_days) =
    each(("03-31", none, 10), ("04-01", none, 20), ("03-03", some("06-01"), 20))
  with_server(() => {
    set_up()
    away("ana", from, back_on)
    expect early_april() == license_days
  })
}

test "a past leaver's edit from after leaving counts in a replay from the day it was known" {
  (loaded_on, license_days) = each(("04-01", 20), ("04-05", 16))
  with_server(() => {
    set_up()
    away("ana", "03-03")
    pass_until(loaded_on)
    load("ana,2027-03-03\n")
    expect early_april() == license_days
  })
}

test "an earlier return from leave doesn't give a past leaver a license in a replay" {
  with_server(() => {
    set_up()
    away("ana", "03-02", "03-05")
    pass_until("03-05")
    away("ana", "03-10")
    expect early_april() == 10
  })
}

test "a replay has no license for a past leaver even if its first period can't give one up" {
  with_server(() => {
    set_up()
    terms = `270.00,"reduces_only_at_renewal":true`
    put_contract(quarterly.replace("270.00", terms))
    away("ana", "03-03")
    expect early_april() == 10 and licenses() == (2, 1)
  })
}

test "a replay starts without a past leaver even if the team had asked for their license" {
  with_server(() => {
    set_up()
    away("ana", "03-03")
    pass_until("03-15")
    expect team().post("/people/ana/license", "").text_at("outcome") == "restored"
    pass_until("04-11")
    expect feed()[2..] == ["03-15 restored ana reused"] and licenses() == (2, 0)
    reply = try_replay(from: "04-01", to: "04-10")
    expect costs_of(reply) == ["29.67", "29.67", "29.67"] and reply.json_at("people") == "[]"
  })
}

test "a replay that starts without a past leaver still bills the contract's minimum" {
  with_server(() => {
    set_up(contract: quarterly.replace("270.00", `270.00,"minimum_licenses":2`))
    away("ana", "03-03")
    pass_until("04-11")
    reply = try_replay(from: "04-01", to: "04-10")
    expect costs_of(reply) == ["59.34", "59.34", "59.34"] and reply.json_at("people") == "[]"
  })
}
