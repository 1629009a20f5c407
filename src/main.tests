// Scenes about the whole server.
import tasks
import server/access_test { Customer }
import server/request_search
import server/scenarios { TestClient, anonymous, day, kill, main_host, power_loss, start, wait }
import server/two_worlds
import ./steps {
  Cast, add_editors, all_stopped, downgrades_of, feed, jump_to, licenses, load, load_dated,
  pass_until, put_contract, put_library, put_policy, quarterly, set_up, set_up_one_free_license,
  stopped, team, three_rhythms, try_library, try_load, try_replay, with_key, with_server,
}

test "a replay reports the money saved and the lockouts, and changes nothing" with scenarios {
  with_server(() => {
    set_up(three_rhythms, policy: none)
    reply = try_replay()
    expect reply.text_at("from") == "2026-10-01" and reply.text_at("to") == "2027-02-28"

    // All three are downgraded on December 8, when that quarter is already paid for. In the next,
    // a license costs 3.00 a day, and of the 59 days replayed, Bia needs one for 55 and Ana for 28.
    expect reply.json_at("no_reclaiming.cost") == "1341.00"
    expect reply.json_at("proposed.bills.0.amount") == "810.00"
    expect reply.json_at("proposed.bills.1.amount") == "249.00"
    expect reply.json_at("saved_against_current") == "282.00"
    expect reply.int_at("proposed.downgrades") == 3 and reply.int_at("proposed.lockouts") == 2
    expect reply.json_at("people.1")
      == `{"id":"bia","downgraded_on":["2026-12-08"],"locked_out_on":["2027-01-05"]}`
    expect feed() == [] and licenses() == (3, 0)

    put_policy(stopped)
    gentler = try_replay(`{"reclaim":"nobody"}`)
    expect gentler.json_at("saved_against_current") == "-282.00"
    expect gentler.json_at("saved_against_no_reclaiming") == "0.00"
  })
}

test "a replay protects a library's only editor for just the days that they had it" with scenarios {
  with_server(() => {
    set_up(three_rhythms, policy: none)
    put_library("buttons", ["ana"])

    // Caio's notice runs out on December 8.
    put_library("icons", ["caio"], "2026-12-09")
    expect downgrades_of("caio", try_replay()) == ["2026-12-08"]
    put_library("icons", ["caio"], "2026-12-08")
    expect downgrades_of("caio", try_replay()) == []
    put_library("icons", ["ana"], "02-01")
    expect downgrades_of("caio", try_replay()) == ["2027-02-08"]
  })
}

test "a replay goes by the day that the file says an edit became known" with scenarios {
  with_server(() => {
    set_up(three_rhythms, policy: none)

    // Caio edited during the notice that runs out on December 8.
    load_dated("caio,2026-12-05,2026-12-09\n")
    expect downgrades_of("caio", try_replay()) == ["2026-12-08", "2027-02-15"]
    load_dated("caio,2026-12-05,2026-12-08\n")
    expect downgrades_of("caio", try_replay()) == ["2027-02-11"]
  })
}

test "loading an edit again changes a replay only if it has an earlier known_on" with scenarios {
  with_server(() => {
    put_contract(quarterly)
    add_editors("2026-10-01", ["ana"])
    load_dated("ana,2026-10-01,\nana,2026-12-05,2026-12-20\n")
    expect downgrades_of("ana", try_replay()) == ["2026-12-08", "2027-02-26"]

    before = try_replay().body
    load("ana,2026-12-05\n")
    expect downgrades_of("ana", try_replay()) == ["2026-12-08", "2027-02-26"]
    load_dated("ana,2026-12-05,\nana,2026-12-05,2026-12-21\n")
    expect try_replay().body == before

    load_dated("ana,2026-12-05,2026-12-06\n")
    expect downgrades_of("ana", try_replay()) == ["2027-02-11"]
  })
}

// Ana has stopped by March 1, unless her edit of February 20 is known.
const lone_editor = Cast { people: ["ana"], since: "2026-12-30", edits: "ana,2026-12-30\n" }

test "history that's loaded after the first notice's day doesn't undo a replay's downgrade"
    with scenarios {
  with_server(() => {
    set_up(lone_editor)
    pass_until("03-09")
    expect feed() == ["03-01 notice_given ana 03-08", "03-08 downgraded ana"]

    wait(day)
    load("ana,2027-02-20\n")
    expect downgrades_of("ana", try_replay()) == ["2027-03-08"]
    reply = try_replay()
    expect reply.int_at("proposed.lockouts") == 0 and reply.json_at("proposed.cost") == "209.87"
    expect reply.text_at("from") == "2026-10-01" and reply.text_at("activity_from") == "2026-12-30"
  })
}

type InTime = before_any_notice | on_the_day_of_the_notice | with_known_on

test "history counts from the next day if it's loaded in time, or says so" with scenarios {
  how = each(InTime.all)
  with_server(() => {
    set_up(lone_editor, policy: none)
    if how is not :before_any_notice { put_policy(stopped) }
    if how is :on_the_day_of_the_notice { load("ana,2027-02-20\n") }
    pass_until("03-09")
    wait(day)
    load_dated(match how {
      :before_any_notice => "ana,2027-02-20,\n"
      :on_the_day_of_the_notice => ""
      :with_known_on => "ana,2027-02-20,2027-02-21\n"
    })

    expect try_replay().int_at("proposed.downgrades") == 0
  })
}

test "a replay pays for the editor that a library gets back, and counts no lockout" with scenarios {
  with_server(() => {
    set_up(all_stopped, policy: none, icons: ["ana"])
    put_library("icons", ["bia", "caio"], "02-01")
    expect ["ana", "bia", "caio"].map(person => downgrades_of(person, try_replay()))
      == [["2027-02-08"], ["2026-12-12"], ["2026-12-08"]]

    reply = try_replay()
    expect reply.int_at("proposed.lockouts") == 0
    expect reply.int_at("proposed.bills.1.license_days") == 87
    expect reply.json_at("proposed.bills.1.amount") == "261.00"
    expect reply.json_at("proposed.cost") == "1071.00"
    expect reply.json_at("saved_against_no_reclaiming") == "270.00"
  })
}

test "libraries get their editors back in order of name, and can share one" with scenarios {
  is_first = each(true, false)
  with_server(() => {
    set_up(all_stopped, policy: none, icons: ["ana"])
    put_library("icons", ["bia", "caio"], "02-01")
    name = if is_first { "buttons" } else { "type" }
    put_library(name, ["caio"], "02-01")
    expect try_replay().json_at("proposed.cost") == if is_first { "1071.00" } else { "1155.00" }
    expect downgrades_of("bia", try_replay()).join(" ")
      == if is_first { "2026-12-12" } else { "2026-12-12 2027-02-08" }
  })
}

test "a misspelled known_on doesn't let a replay see an edit early" with scenarios {
  with_server(() => {
    set_up(three_rhythms, policy: none)
    for header in ["person,date, known_on", "person,date,known_on"] {
      _ = team().post("/activity", "{header}\ncaio,2026-12-05,2026-12-09\n", :text)
    }

    expect downgrades_of("caio", try_replay()) == ["2026-12-08", "2027-02-15"]
  })
}

test "a replay waits for a late load, as the service would have" with scenarios {
  with_server(() => {
    set_up(three_rhythms, policy: none)

    // Under this policy Caio's notice is from March 1 to 8, but nothing is loaded until the 11th.
    jump_to("03-11")
    jump_to("03-12")
    expect downgrades_of("caio", try_replay(`{"reclaim":"stopped","stopped_after_days":150}`))
      == ["2027-03-11"]
  })
}

test "a replay refuses days that it has no terms or activity for" with scenarios {
  with_server(() => {
    expect try_replay().text_at("error") == "no_contract"
    put_contract(quarterly)
    expect try_replay().text_at("error") == "no_activity"
    set_up(three_rhythms, policy: none)
    expect try_replay(to: "2027-03-01").text_at("error") == "no_activity"
    expect try_replay(from: "2026-09-30").text_at("error") == "no_contract"
    expect try_replay(to: "0000-01-01").text_at("error") == "no_contract"
    expect try_replay(from: "2027-03-01").text_at("error") == "bad_dates"
    expect try_replay(from: "2027-02-28").json_at("proposed.cost") == "9.00"
    expect try_replay(to: "2027-01-01").json_at("no_reclaiming.cost") == "819.00"

    put_contract(quarterly.replace("2026-10", "2020-10"))
    expect try_replay().text_at("from") == "2026-03-01"
    expect try_replay(from: "2025-02-28").status() == 200
    expect try_replay(from: "2025-02-27").text_at("error") == "bad_dates"
  })
}

test "a replay says when the earliest loaded edit was, even if it's outside the replay"
    with scenarios {
  with_server(() => {
    put_contract(quarterly)
    add_editors("2026-10-01", ["ana"])
    load("")
    expect try_replay().json_at("activity_from") == "null"

    load_dated("ana,2027-03-01,\n")  // This isn't known until tomorrow.
    expect try_replay().text_at("activity_from") == "2027-03-01"

    add_editors("2026-10-01", ["bia"])
    load_dated("bia,2027-01-20,\nbia,2026-11-02,2027-03-01\n")
    expect try_replay(from: "2027-02-01").text_at("activity_from") == "2026-11-02"
  })
}

test "a replay can start on the first day of the calendar" with scenarios {
  with_server(() => {
    set_up(three_rhythms, policy: none)
    put_contract(quarterly.replace("2026-10-01", "0000-01-01"))
    expect try_replay(to: "0000-01-05").text_at("from") == "0000-01-01"
  })
}

// Each person is a customer here, and the team serves them all. There are no leavers, since a
// person has just one key. Revoking it has a test of its own above.
fn set_up_person(name: Str) -> Customer {
  terms = `270.00,"minimum_licenses":3,"reduces_only_at_renewal":true`
  put_contract(quarterly.replace("270.00", terms))
  add_editors("2026-10-01", [name, "{name}.spare"])
  put_library("{name}-icons", ["{name}.spare"])
  expect try_load("{name},2026-10-02\n", "?through=2027-02-28").status() == 200
  put_policy(stopped)
  leave = `{"from":"2027-02-27","back_on":"2027-03-12","known_on":"2027-02-20"}`
  expect team().put("/people/{name}.spare/absence", leave).status() == 204
  expect try_replay().status() == 200
  _ = with_key("{name}.spare")
  Customer {
    people: [with_key(name)],
    staff: [team()],
    staff_only: ["/* except /me /me/license /healthz"],
  }
}

test "a person's key reaches nothing but their own license" with scenarios {
  set_time_limit(5m)
  access_test.run(with_server, set_up_person)
}

// Bia is a viewer with no library, so nothing that the team does about others concerns her.
test "a person can't tell what has happened to someone else" with scenarios {
  set_time_limit(5m)
  secret = each(0..6)
  two_worlds.run(with_server, worlds => {
    (bia, davi) = (copy set_up_one_free_license()[0], with_key("davi"))
    _ = worlds.secretly(owner: team(), outsiders: [bia, anonymous()], () => match secret {
      0 => team().post("/people/caio/license", "")  // This takes the free license.
      1 => try_load("davi,2027-03-08\ncaio,2027-01-20\n")
      2 => team().post("/people", `{"people":[{"id":"edu"}]}`)
      3 => team().put("/people/davi/absence", `{"from":"2027-03-09"}`)
      4 => davi.delete("/me/license")
      else => try_library("icons", ["davi"])
    })

    for outsider in [bia, anonymous()] {
      _ = outsider.put("/libraries/icons", `{"maintainers":["edu"]}`)
    }
  })
}

test "no sequence of requests breaks a rule" (seed: request_search.Seed) with scenarios {
  request_search.run(with_server, seed, set_up_person)
}
