// Scenes about leave and leavers. What those mean for a key, a library or a replay is in that
// route's tests.
import tasks
import server/scenarios { Reply, day, kill, start, wait }
import /src/steps {
  ana_never_edited, anas, away, cancel, downgrades_of, feed, in_full, licenses, load,
  only_ana_active, pass_until, put_policy, set_up, stopped, stopped_and_monthly, team,
  try_recording, try_replay, waits_for_billing, with_key, with_server,
}

with scenarios

// Recording an absence

test "a person has one absence, which outlasts a crash and can be replaced or cancelled" {
  with_server(() => {
    set_up()
    cancel("ana")
    expect anas("absence") == "null"
    away("ana", "03-03", "04-12")
    kill()
    start([])
    expect anas("absence") == `{"from":"2027-03-03","back_on":"2027-04-12"}`
    expect team().get("/people").json_at("people.1.absence") == "null"
    away("ana", "03-05", known_on: "02-01")
    expect anas("absence") == `{"from":"2027-03-05","back_on":null}`
    cancel("ana", each("", "?known_on=2027-03-01", "?known_on=2027-01-01"))
    expect anas("absence") == "null"
  })
}

test "an absence with a bad date or a misspelled name is refused, and changes nothing" {
  with_server(() => {
    set_up()
    away("ana", "2026-10-02", "2026-10-03")
    for reply in [
      try_recording("ana", "03-20", "03-20"),
      try_recording("ana", "03-20", "03-19"),
      try_recording("ana", "2026-10-01"),
      try_recording("ana", "03-20", known_on: "03-02"),
      team().put("/people/ana/absence", `{"back_on":"2027-04-12"}`),
      team().put("/people/ana/absence", `{"from":"2027-03-03","back":"2027-04-12"}`),
      team().delete("/people/ana/absence?known_on=2027-03-02"),
      team().delete("/people/ana/absence?known_on="),
      team().delete("/people/ana/absence?known=2027-01-01"),
    ] {
      expect reply.status() == 400
    }

    expect anas("absence") == `{"from":"2026-10-02","back_on":"2026-10-03"}`
    expect try_recording("zoe", "03-20").status() == 404
    expect team().delete("/people/zoe/absence").status() == 404
  })
}

fn expect_other_absence(reply: Reply) {
  expect reply.status() == 409 and reply.text_at("error") == "other_absence"
  expect reply.text_at("message").contains("oldest first")
}

fn try_last_december() -> Reply {
  try_recording("ana", "2026-12-01", "2026-12-20", known_on: "2026-11-20")
}

test "recording a leaver's holiday is refused until their leaving is cancelled" {
  with_server(() => {
    set_up()
    ana = with_key("ana")
    away("ana", "03-03")
    pass_until("03-15")
    (events_before, replay_before) = (feed(), try_replay().body)
    expect_other_absence(try_last_december())
    expect_other_absence(try_recording("ana", "06-01", "06-20"))
    expect_other_absence(try_recording("ana", "03-03", "06-20"))
    expect ana.post("/me/license", "").status() == 401 and anas("role") == `"viewer"`
    expect anas("absence") == `{"from":"2027-03-03","back_on":null}`
    expect feed() == events_before and try_replay().body == replay_before

    away("ana", "03-04")
    cancel("ana")
    expect try_last_december().status() == 204
  })
}

test "a separate absence is refused until the day back from the one on record" {
  with_server(() => {
    set_up()
    away("ana", "03-03", "04-12")
    pass_until("03-15")
    expect_other_absence(try_last_december())
    expect_other_absence(try_recording("ana", "06-01", "06-20"))
    expect_other_absence(try_recording("ana", "04-12"))
    expect_other_absence(try_recording("ana", "03-01", "03-03"))
    pass_until("04-12")
    expect feed()[3..] == ["04-12 restored ana bought"]

    expect_other_absence(try_recording("ana", "06-01", "06-20", known_on: "04-11"))
    away("ana", "06-01", "06-20")
  })
}

test "an absence that shares a day with leave replaces it" {
  (from, back_on) = each(("04-11", none), ("03-03", some("03-15")), ("03-01", some("03-04")))
  with_server(() => {
    set_up()
    away("ana", "03-03", "04-12")
    pass_until("03-15")
    away("ana", from, back_on)
    expect anas("absence.from") == "\"{in_full(from)}\""
    expect feed()[2..].join("") == if back_on == "03-15" { "03-15 restored ana reused" } else { "" }
  })
}

test "an earlier absence goes in once the one on record is cancelled, and a replay has both" {
  with_server(() => {
    set_up(ana_never_edited)
    away("ana", "02-01", known_on: "01-20")
    cancel("ana")
    expect try_last_december().status() == 204
    away("ana", "02-01", known_on: "01-20")
    expect downgrades_of("ana", try_replay()) == ["2026-12-08", "2027-02-08"]
  })
}

test "a bad date is reported before another absence" {
  with_server(() => {
    set_up()
    away("ana", "03-03")
    expect try_recording("ana", "06-01", "06-01").text_at("error") == "bad_dates"
    expect try_recording("ana", "2026-10-01", "2026-10-09").text_at("error") == "not_yet_editor"
    expect try_recording("ana", "06-01", "06-20", known_on: "03-02").text_at("error") == "future"
  })
}

test "when two separate absences are recorded at once, whatever fails, at most one is accepted" {
  set_time_limit(120s)
  with_server(() => {
    set_up()
    leaves = [("04-01", "04-12"), ("06-01", "06-20")]
    replies =
      simulate(() => tasks.map_index(2, i => try_recording("ana", leaves[i].0, leaves[i].1)))
    for i, reply in replies {
      if reply.end is :status(204) { expect anas("absence.from") == "\"{in_full(leaves[i].0)}\"" }
    }

    expect leaves.map(it => try_recording("ana", it.0, it.1).status()).sorted() == [204, 409]
  })
}

// Who is away

test "someone is away from their first day through the day before they're back" {
  with_server(() => {
    set_up(policy: none)
    away("ana", "03-03", "04-12")
    for (date, is_away) in [("03-02", false), ("03-03", true), ("04-11", true), ("04-12", false)] {
      pass_until(date)
      expect anas("is_away") == "{is_away}"
      expect team().get("/people").json_at("people.1.is_away") == "false"
    }
  })
}

type Sign = request | edit_of_today | edit_of_yesterday

test "an edit or a request ends an absence only if it's from the first day on" {
  (sign, date) = (each(Sign.all), each("03-02", "03-03"))
  with_server(() => {
    set_up(policy: none)
    away("ana", "03-03")
    pass_until(date)
    if sign is :request {
      expect team().post("/people/ana/license", "").status() == 200
    }

    if sign is :edit_of_yesterday { wait(day) }
    if sign is not :request { load("ana,{in_full(date)}\n") }
    pass_until("03-03")
    expect anas("is_away") == "{date == "03-02"}"
  })
}

test "getting a license back for an edit from before an absence doesn't end it" {
  with_server(() => {
    set_up(policy: `{"reclaim":"stopped","stopped_after_days":2}`)
    away("ana", "03-09")
    pass_until("03-10")
    expect anas("role") == `"viewer"`
    load("ana,2027-03-05\n")
    expect anas("role") == `"editor"` and anas("idle_days") == "0" and anas("is_away") == "true"
  })
}

// Notices during an absence

test "someone on leave is downgraded with notice, and has a license waiting on the day back" {
  with_server(() => {
    set_up()
    away("ana", "03-03", "04-12")
    pass_until("04-12")
    expect feed() == [
      "03-03 notice_given ana 03-10",
      "03-10 downgraded ana",
      "04-01 licenses_changed -1",
      "04-12 restored ana bought",
    ]

    expect anas("is_away") == "false" and anas("idle_days") == "0"
  })
}

test "leave gives no notice that would be due on the day back, or while nobody is reclaimed" {
  (policy, back_on) = each((some(stopped), "03-10"), (none, "04-12"))
  with_server(() => {
    set_up(policy: policy)
    away("ana", "03-03", back_on)
    pass_until("04-12")
    expect feed() == []
  })
}

test "a notice for leave waits for billing, if they're still away by then" {
  with_server(() => {
    set_up(policy: waits_for_billing)
    away("ana", "03-03", "04-12")
    away("bia", "03-03", "03-31")
    pass_until("03-30")
    expect feed() == ["03-03 notice_given ana 03-31"]
  })
}

test "an edit during leave withdraws its notice, and no other follows" {
  with_server(() => {
    set_up()
    away("ana", "03-03", "04-12")
    pass_until("03-06")
    load("ana,2027-03-05\n")
    expect anas("is_away") == "false"
    pass_until("04-12")
    expect feed() == ["03-03 notice_given ana 03-10", "03-06 notice_withdrawn ana"]
  })
}

test "someone who asks during leave has their license back, and no other notice" {
  with_server(() => {
    set_up()
    away("ana", "03-03", "04-12")
    pass_until("03-20")
    expect with_key("ana").post("/me/license", "").status() == 200 and anas("is_away") == "false"
    pass_until("04-12")
    expect feed()[2..] == ["03-20 restored ana reused"]
  })
}

type Change = cancelled | shortened | put_off | nobody_reclaimed

test "a notice for leave is withdrawn at once when the leave no longer calls for it" {
  change = each(Change.all)
  with_server(() => {
    set_up()
    away("ana", "03-01", "04-12")
    match change {
      :cancelled => cancel("ana")
      :shortened => away("ana", "03-01", "03-08")
      :put_off => away("ana", "03-02", "04-12")
      :nobody_reclaimed => put_policy(`{"reclaim":"nobody"}`)
    }

    expect feed() == ["03-01 notice_given ana 03-08", "03-01 notice_withdrawn ana"]
  })
}

test "a leaver is reclaimed under every policy, and stays a viewer if that's cancelled" {
  policy = each(none, some(stopped), some(stopped_and_monthly))
  with_server(() => {
    set_up(policy: policy)
    ana = with_key("ana")
    away("ana", "03-03")
    pass_until("03-11")
    cancel("ana")
    expect feed() == ["03-03 notice_given ana 03-10", "03-10 downgraded ana"]
    expect ana.get("/me").json_at("absence") == "null" and anas("role") == `"viewer"`
  })
}

// Coming back

test "the shortest leave that frees a license ends the day after its downgrade" {
  with_server(() => {
    set_up()
    away("ana", "03-03", "03-11")
    pass_until("03-11")
    expect feed()[1..] == ["03-10 downgraded ana", "03-11 restored ana reused"]
  })
}

test "someone who is back early has their license at once, under any policy" {
  policy = each(stopped, `{"reclaim":"nobody"}`)
  with_server(() => {
    set_up()
    away("ana", "03-03", "04-12")
    pass_until("03-20")
    put_policy(policy)
    away("ana", "03-03", "03-20")
    expect feed()[2..] == ["03-20 restored ana reused"]
  })
}

test "coming back isn't a request, so someone whose leave is then extended is away again" {
  with_server(() => {
    set_up()
    away("ana", "03-03", "04-12")
    pass_until("04-12")
    away("ana", "03-03", "05-10")
    expect anas("is_away") == "true"
    expect feed()[3..] == ["04-12 restored ana bought", "04-12 notice_given ana 04-19"]
  })
}

test "coming back ends a notice for idleness that's due that day, even after an edit meanwhile" {
  with_server(() => {
    set_up(policy: `{"reclaim":"stopped","stopped_after_days":3,"notice_days":2}`)
    away("ana", "03-02", "03-10")
    pass_until("03-04")
    load("ana,2027-03-03\n")
    pass_until("03-13")
    expect feed().filter(it => it.contains("ana")).last_items(2)
      == ["03-08 notice_given ana 03-10", "03-10 notice_withdrawn ana"]
    expect anas("idle_days") == "2"
  })
}

test "a return that the service was down for happens when it's next up, and only once" {
  with_server(() => {
    set_up()
    away("ana", "03-03", "03-12")
    pass_until("03-10")
    kill()
    wait(day * 5)
    start([])
    wait(1h)
    expect feed()[2..] == ["03-15 restored ana reused"]
    pass_until("03-18")
    expect anas("idle_days") == "2"
  })
}

test "a return isn't lost if its day is the first that the service misses" {
  with_server(() => {
    set_up()
    away("ana", "03-03", "03-12")
    pass_until("03-11")
    kill()
    wait(day * 4)
    start([])
    wait(1h)
    pass_until("03-18")
    expect feed()[1..] == ["03-10 downgraded ana", "03-15 restored ana reused"]
    expect anas("idle_days") == "2"
  })
}

test "a day back that has already passed gives no license, and doesn't restart idle days" {
  with_server(() => {
    set_up()
    away("ana", "03-03", "04-12")
    pass_until("03-20")
    away("ana", "03-03", "03-19", known_on: each("03-01", "03-20"))
    pass_until("04-12")
    expect feed()[2..] == ["04-01 licenses_changed -1"] and anas("idle_days") == "44"
  })
}

test "an absence that's long over leaves a viewer as they are" {
  with_server(() => {
    set_up(only_ana_active, icons: ["ana", "bia", "caio"])
    away("ana", "03-15", "04-12")
    pass_until("03-09")
    before = feed()
    away("caio", "2026-11-01", "2026-12-01")
    expect try_recording("caio", "03-20", "03-20").status() == 400
    expect try_recording("caio", "2026-10-01").status() == 400
    expect try_recording("caio", "03-20", known_on: "03-10").status() == 400
    people = team().get("/people")
    expect people.json_at("people.2.absence") == `{"from":"2026-11-01","back_on":"2026-12-01"}`
    expect people.text_at("people.2.role") == "viewer" and feed() == before
  })
}

test "a return at midnight doesn't wait for the license that the morning's load frees" {
  with_server(() => {
    set_up()
    away("ana", "03-03", "04-12")
    away("bia", "04-05")
    pass_until("04-13")
    expect feed()[4..] == ["04-12 restored ana bought", "04-12 downgraded bia"]
    expect licenses() == (2, 1)
    expect try_replay().int_at("proposed.bills.2.license_days") == 12
  })
}
