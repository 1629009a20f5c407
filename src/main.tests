// Scenes about the whole server.
import tasks
import server/access_test { Customer }
import server/request_search
import server/scenarios { TestClient, anonymous, day, kill, main_host, power_loss, start, wait }
import server/two_worlds
import ./steps {
  Cast, add_editors, all_stopped, call_slowly, downgrades_of, feed, jump_to, licenses, load,
  load_dated, pass_until, put_contract, put_library, put_policy, quarterly, revoke, set_up, stopped,
  stopped_and_monthly, team, three_rhythms, try_library, try_load, try_replay, with_key,
  with_server,
}

test "a file of activity is complete through yesterday, unless the team says otherwise"
    with scenarios {
  with_server(() => {
    add_editors("2026-10-01", ["ana"])
    expect try_load("ana,2027-01-05\n", "?through=2027-01-31").body
      == `{"rows":1,"activity_through":"2027-01-31"}`
    expect try_load("").text_at("activity_through") == "2027-02-28"
    expect try_load("", "?through=2027-03-01").text_at("error") == "future"
    expect try_load("", "?through=").status() == 400
  })
}

test "a file with a bad line is refused, and the reply says which" with scenarios {
  with_server(() => {
    add_editors("2026-10-01", ["ana"])
    for bad in [
      "zeca,2027-01-05,",
      "ana,2027-03-02,",
      "ana,2026-09-30,",
      "ana,2027-02-30,",
      "ana,2027-01-05,2027-01-04",
      "ana,2027-01-05,2027-03-02",
      "ana",
    ] {
      reply = team().post("/activity", "person,date,known_on\nana,2027-01-04,\n{bad}\n", :text)
      expect reply.status() == 400 and reply.text_at("message").lower_ascii().contains("line 3")
    }

    expect team().post("/activity", each("", "<html>"), :text).status() == 400
    expect try_load("", "?through=2027-01-01").text_at("activity_through") == "2027-01-01"
  })
}

test "nobody is downgraded while activity isn't being loaded" with scenarios {
  with_server(() => {
    set_up(three_rhythms)
    wait(day * 20)
    load("caio,2027-03-04\n")
    expect feed() == ["03-01 notice_given caio 03-08", "03-21 notice_withdrawn caio"]
  })
}

test "a person sees their notice, and can keep their license or have it back" with scenarios {
  with_server(() => {
    set_up(three_rhythms, policy: none)
    (bia, caio) = (with_key("bia"), with_key("caio"))
    put_policy(stopped_and_monthly)
    expect bia.get("/me").text_at("downgrade_on") == "2027-03-08"
    expect bia.post("/me/license", "").text_at("outcome") == "notice_withdrawn"
    jump_to("03-08")
    expect bia.get("/me").text_at("role") == "editor"
      and caio.get("/me").text_at("role") == "viewer"
    expect caio.post("/me/license", "").text_at("outcome") == "restored"
    expect team().post("/people/caio/license", "").text_at("outcome") == "already_editor"
    expect team().post("/people/zeca/license", "").status() == 404
    jump_to("03-09")
    expect feed()[2..]
      == ["03-01 notice_withdrawn bia", "03-08 downgraded caio", "03-08 restored caio reused"]
  })
}

test "an edit on the day of a downgrade stops it, and a viewer's edit undoes one" with scenarios {
  with_server(() => {
    set_up(three_rhythms, stopped_and_monthly)
    wait(day * 7)
    load("bia,2027-03-08\n")
    load("caio,2027-03-08\n")
    expect feed()[2..]
      == ["03-08 notice_withdrawn bia", "03-08 downgraded caio", "03-08 restored caio reused"]
  })
}

test "a viewer whose edit is in a load reuses the license that the same load frees" with scenarios {
  with_server(() => {
    set_up(three_rhythms)
    jump_to("03-08")
    add_editors("03-08", ["davi"])
    put_policy(stopped_and_monthly)
    wait(day * 7)
    load("caio,2027-03-15\nana,2027-03-15\n")
    expect feed()[4..] == ["03-15 downgraded bia", "03-15 restored caio reused"]
  })
}

test "late in the evening it's still the same day in Brazil" with scenarios {
  with_server(() => {
    set_up(three_rhythms, policy: none)
    wait(17h + 30m)
    put_policy(stopped)
    expect try_load("ana,2027-03-01\n").text_at("activity_through") == "2027-02-28"
    expect team().get("/people").text_at("people.0.last_edit") == "2027-02-28"
    expect with_key("caio").post("/me/license", "").status() == 200
    expect feed() == ["03-01 notice_given caio 03-08", "03-01 notice_withdrawn caio"]
  })
}

test "a key stops working when it's replaced or revoked" with scenarios {
  with_server(() => {
    set_up(three_rhythms, policy: none)
    (first, second) = (with_key("bia"), with_key("bia"))
    expect first.get("/me").status() == 401 and second.get("/me").status() == 200
    revoke("bia")
    expect second.post("/me/license", "").status() == 401
    expect team().get("/me").status() == 403
  })
}

test "a key that's revoked while its request is arriving changes nothing" with scenarios {
  with_server(() => {
    set_up(three_rhythms)
    expect call_slowly("POST", "caio", () => revoke("caio")) == 401
    expect feed()[1..] == []
  })
}

// Leaves Bia and Caio as viewers, with one free license between them.
fn set_up_one_free_license() -> List<TestClient> {
  set_up(three_rhythms, stopped_and_monthly)
  jump_to("03-08")
  add_editors("03-08", ["davi"])
  [with_key("bia"), with_key("caio")]
}

test "when two people ask at once for one free license, whatever fails, just one is bought"
    with scenarios {
  set_time_limit(120s)
  with_server(() => {
    viewers = set_up_one_free_license()
    replies = simulate(() => tasks.map_index(2, i => viewers[i].post("/me/license", "")))
    for i, reply in replies {
      if reply.end is :status(200) { expect viewers[i].get("/me").text_at("role") == "editor" }
    }

    for viewer in viewers { expect viewer.post("/me/license", "").status() == 200 }
    expect licenses() == (4, 0)
    expect feed()[5..].map(line => copy (line.words().last() else "")) == ["reused", "bought"]
  })
}

// This leaves the store its reserved space. `set_disk_fault(:full)` would fail writes to that too.
test "a license comes back even when the disk is full" with scenarios {
  with_server(() => {
    viewers = set_up_one_free_license()
    main_host().edit_disk(disk => { disk.free_bytes = 0 })
    expect viewers[0].post("/me/license", "").text_at("outcome") == "restored"
    expect team().post("/people/caio/license", "").text_at("outcome") == "restored"

    power_loss()
    main_host().edit_disk(disk => { disk.free_bytes = 1 << 30 })
    start([])
    expect licenses() == (4, 0)
  })
}

test "a replay reports the money saved and the lockouts, and changes nothing" with scenarios {
  with_server(() => {
    set_up(three_rhythms, policy: none)
    reply = try_replay()
    expect reply.text_at("from") == "2026-10-01" and reply.text_at("to") == "2027-02-28"

    // All three are downgraded on December 8, when that quarter is already paid for. In the next,
    // a license costs 3.00 a day, and of the 59 days replayed, Bia needs one for 55 and Ana for 28.
    expect reply.json_at("no_reclaiming.cost") == "1341.00"
    expect reply.json_at("proposed.bills.0.amount") == "810.00"
    expect reply.json_at("proposed.bills.1.amount") == "249.00"
    expect reply.json_at("saved_against_current") == "282.00"
    expect reply.int_at("proposed.downgrades") == 3 and reply.int_at("proposed.lockouts") == 2
    expect reply.json_at("people.1")
      == `{"id":"bia","downgraded_on":["2026-12-08"],"locked_out_on":["2027-01-05"]}`
    expect feed() == [] and licenses() == (3, 0)

    put_policy(stopped)
    gentler = try_replay(`{"reclaim":"nobody"}`)
    expect gentler.json_at("saved_against_current") == "-282.00"
    expect gentler.json_at("saved_against_no_reclaiming") == "0.00"
  })
}

test "a replay protects a library's only editor for just the days that they had it" with scenarios {
  with_server(() => {
    set_up(three_rhythms, policy: none)
    put_library("buttons", ["ana"])

    // Caio's notice runs out on December 8.
    put_library("icons", ["caio"], "2026-12-09")
    expect downgrades_of("caio", try_replay()) == ["2026-12-08"]
    put_library("icons", ["caio"], "2026-12-08")
    expect downgrades_of("caio", try_replay()) == []
    put_library("icons", ["ana"], "02-01")
    expect downgrades_of("caio", try_replay()) == ["2027-02-08"]
  })
}

test "a replay goes by the day that the file says an edit became known" with scenarios {
  with_server(() => {
    set_up(three_rhythms, policy: none)

    // Caio edited during the notice that runs out on December 8.
    load_dated("caio,2026-12-05,2026-12-09\n")
    expect downgrades_of("caio", try_replay()) == ["2026-12-08", "2027-02-15"]
    load_dated("caio,2026-12-05,2026-12-08\n")
    expect downgrades_of("caio", try_replay()) == ["2027-02-11"]
  })
}

test "loading an edit again changes a replay only if it has an earlier known_on" with scenarios {
  with_server(() => {
    put_contract(quarterly)
    add_editors("2026-10-01", ["ana"])
    load_dated("ana,2026-10-01,\nana,2026-12-05,2026-12-20\n")
    expect downgrades_of("ana", try_replay()) == ["2026-12-08", "2027-02-26"]

    before = try_replay().body
    load("ana,2026-12-05\n")
    expect downgrades_of("ana", try_replay()) == ["2026-12-08", "2027-02-26"]
    load_dated("ana,2026-12-05,\nana,2026-12-05,2026-12-21\n")
    expect try_replay().body == before

    load_dated("ana,2026-12-05,2026-12-06\n")
    expect downgrades_of("ana", try_replay()) == ["2027-02-11"]
  })
}

// Ana has stopped by March 1, unless her edit of February 20 is known.
const lone_editor = Cast { people: ["ana"], since: "2026-12-30", edits: "ana,2026-12-30\n" }

test "history that's loaded after the first notice's day doesn't undo a replay's downgrade"
    with scenarios {
  with_server(() => {
    set_up(lone_editor)
    pass_until("03-09")
    expect feed() == ["03-01 notice_given ana 03-08", "03-08 downgraded ana"]

    wait(day)
    load("ana,2027-02-20\n")
    expect downgrades_of("ana", try_replay()) == ["2027-03-08"]
    reply = try_replay()
    expect reply.int_at("proposed.lockouts") == 0 and reply.json_at("proposed.cost") == "209.87"
    expect reply.text_at("from") == "2026-10-01" and reply.text_at("activity_from") == "2026-12-30"
  })
}

type InTime = before_any_notice | on_the_day_of_the_notice | with_known_on

test "history counts from the next day if it's loaded in time, or says so" with scenarios {
  how = each(InTime.all)
  with_server(() => {
    set_up(lone_editor, policy: none)
    if how is not :before_any_notice { put_policy(stopped) }
    if how is :on_the_day_of_the_notice { load("ana,2027-02-20\n") }
    pass_until("03-09")
    wait(day)
    load_dated(match how {
      :before_any_notice => "ana,2027-02-20,\n"
      :on_the_day_of_the_notice => ""
      :with_known_on => "ana,2027-02-20,2027-02-21\n"
    })

    expect try_replay().int_at("proposed.downgrades") == 0
  })
}

test "a replay pays for the editor that a library gets back, and counts no lockout" with scenarios {
  with_server(() => {
    set_up(all_stopped, policy: none, icons: ["ana"])
    put_library("icons", ["bia", "caio"], "02-01")
    expect ["ana", "bia", "caio"].map(person => downgrades_of(person, try_replay()))
      == [["2027-02-08"], ["2026-12-12"], ["2026-12-08"]]

    reply = try_replay()
    expect reply.int_at("proposed.lockouts") == 0
    expect reply.int_at("proposed.bills.1.license_days") == 87
    expect reply.json_at("proposed.bills.1.amount") == "261.00"
    expect reply.json_at("proposed.cost") == "1071.00"
    expect reply.json_at("saved_against_no_reclaiming") == "270.00"
  })
}

test "libraries get their editors back in order of name, and can share one" with scenarios {
  is_first = each(true, false)
  with_server(() => {
    set_up(all_stopped, policy: none, icons: ["ana"])
    put_library("icons", ["bia", "caio"], "02-01")
    name = if is_first { "buttons" } else { "type" }
    put_library(name, ["caio"], "02-01")
    expect try_replay().json_at("proposed.cost") == if is_first { "1071.00" } else { "1155.00" }
    expect downgrades_of("bia", try_replay()).join(" ")
      == if is_first { "2026-12-12" } else { "2026-12-12 2027-02-08" }
  })
}

test "a misspelled through vouches for no days" with scenarios {
  with_server(() => {
    set_up(three_rhythms)
    wait(day * 7)
    _ = try_load("ana,2027-03-02\n", "?thru=2027-03-02")
    load("caio,2027-03-05\n")
    expect feed()[1..] == ["03-08 notice_withdrawn caio"]
  })
}

test "a misspelled known_on doesn't let a replay see an edit early" with scenarios {
  with_server(() => {
    set_up(three_rhythms, policy: none)
    for header in ["person,date, known_on", "person,date,known_on"] {
      _ = team().post("/activity", "{header}\ncaio,2026-12-05,2026-12-09\n", :text)
    }

    expect downgrades_of("caio", try_replay()) == ["2026-12-08", "2027-02-15"]
  })
}

test "a load goes by the date in its query, whatever that's called, or is refused" (name: Text)
    with scenarios {
  with_server(() => {
    reply = try_load("", "?{name.percent_encode()}=2027-01-31")
    expect reply.status() == 400 or reply.text_at("activity_through") == "2027-01-31"
  })
}

test "a file's known_on is read or refused however it's written, and other columns are ignored"
    with scenarios {
  with_server(() => {
    add_editors("2026-10-01", ["ana"])
    row = "ana,2027-01-05,2027-01-04\n"  // This is refused if its known_on is read.
    for first in ["known", "Known", "KNOWN", " known", "know"] {
      for rest in ["_on", "_On", "_on ", " on", "-on", "On", "_at", ""] {
        expect team().post("/activity", "person,date,{first}{rest}\n{row}", :text).status() == 400
      }
    }

    for other in ["created_on", "unknown", ""] {
      expect team().post("/activity", "person,date,{other}\n{row}", :text).status() == 200
    }
  })
}

test "a replay waits for a late load, as the service would have" with scenarios {
  with_server(() => {
    set_up(three_rhythms, policy: none)

    // Under this policy Caio's notice is from March 1 to 8, but nothing is loaded until the 11th.
    jump_to("03-11")
    jump_to("03-12")
    expect downgrades_of("caio", try_replay(`{"reclaim":"stopped","stopped_after_days":150}`))
      == ["2027-03-11"]
  })
}

test "a replay refuses days that it has no terms or activity for" with scenarios {
  with_server(() => {
    expect try_replay().text_at("error") == "no_contract"
    put_contract(quarterly)
    expect try_replay().text_at("error") == "no_activity"
    set_up(three_rhythms, policy: none)
    expect try_replay(to: "2027-03-01").text_at("error") == "no_activity"
    expect try_replay(from: "2026-09-30").text_at("error") == "no_contract"
    expect try_replay(to: "0000-01-01").text_at("error") == "no_contract"
    expect try_replay(from: "2027-03-01").text_at("error") == "bad_dates"
    expect try_replay(from: "2027-02-28").json_at("proposed.cost") == "9.00"
    expect try_replay(to: "2027-01-01").json_at("no_reclaiming.cost") == "819.00"

    put_contract(quarterly.replace("2026-10", "2020-10"))
    expect try_replay().text_at("from") == "2026-03-01"
    expect try_replay(from: "2025-02-28").status() == 200
    expect try_replay(from: "2025-02-27").text_at("error") == "bad_dates"
  })
}

test "a replay says when the earliest loaded edit was, even if it's outside the replay"
    with scenarios {
  with_server(() => {
    put_contract(quarterly)
    add_editors("2026-10-01", ["ana"])
    load("")
    expect try_replay().json_at("activity_from") == "null"

    load_dated("ana,2027-03-01,\n")  // This isn't known until tomorrow.
    expect try_replay().text_at("activity_from") == "2027-03-01"

    add_editors("2026-10-01", ["bia"])
    load_dated("bia,2027-01-20,\nbia,2026-11-02,2027-03-01\n")
    expect try_replay(from: "2027-02-01").text_at("activity_from") == "2026-11-02"
  })
}

test "a replay can start on the first day of the calendar" with scenarios {
  with_server(() => {
    set_up(three_rhythms, policy: none)
    put_contract(quarterly.replace("2026-10-01", "0000-01-01"))
    expect try_replay(to: "0000-01-05").text_at("from") == "0000-01-01"
  })
}

// Each person is a customer here, and the team serves them all. There are no leavers, since a
// person has just one key. Revoking it has a test of its own above.
fn set_up_person(name: Str) -> Customer {
  terms = `270.00,"minimum_licenses":3,"reduces_only_at_renewal":true`
  put_contract(quarterly.replace("270.00", terms))
  add_editors("2026-10-01", [name, "{name}.spare"])
  put_library("{name}-icons", ["{name}.spare"])
  expect try_load("{name},2026-10-02\n", "?through=2027-02-28").status() == 200
  put_policy(stopped)
  leave = `{"from":"2027-02-27","back_on":"2027-03-12","known_on":"2027-02-20"}`
  expect team().put("/people/{name}.spare/absence", leave).status() == 204
  expect try_replay().status() == 200
  _ = with_key("{name}.spare")
  Customer {
    people: [with_key(name)],
    staff: [team()],
    staff_only: ["/* except /me /me/license /healthz"],
  }
}

test "a person's key reaches nothing but their own license" with scenarios {
  set_time_limit(5m)
  access_test.run(with_server, set_up_person)
}

// Bia is a viewer with no library, so nothing that the team does about others concerns her.
test "a person can't tell what has happened to someone else" with scenarios {
  set_time_limit(5m)
  secret = each(0..6)
  two_worlds.run(with_server, worlds => {
    (bia, davi) = (copy set_up_one_free_license()[0], with_key("davi"))
    _ = worlds.secretly(owner: team(), outsiders: [bia, anonymous()], () => match secret {
      0 => team().post("/people/caio/license", "")  // This takes the free license.
      1 => try_load("davi,2027-03-08\ncaio,2027-01-20\n")
      2 => team().post("/people", `{"people":[{"id":"edu"}]}`)
      3 => team().put("/people/davi/absence", `{"from":"2027-03-09"}`)
      4 => davi.delete("/me/license")
      else => try_library("icons", ["davi"])
    })

    for outsider in [bia, anonymous()] {
      _ = outsider.put("/libraries/icons", `{"maintainers":["edu"]}`)
    }
  })
}

test "no sequence of requests breaks a rule" (seed: request_search.Seed) with scenarios {
  request_search.run(with_server, seed, set_up_person)
}
