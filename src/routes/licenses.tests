// Scenes about asking for a license, and handing one back.
import tasks
import server/scenarios { anonymous, kill, main_host, power_loss, start }
import /src/steps {
  add_editors, ana_stopped, anas, away, feed, hands_back, jump_to, licenses, load, pass_until,
  put_library, put_policy, set_up, set_up_one_free_license, stopped, stopped_and_monthly, team,
  three_rhythms, waits_for_billing, with_key, with_server,
}

with scenarios

// Asking

test "a person sees their notice, and can keep their license or have it back" {
  with_server(() => {
    set_up(three_rhythms, policy: none)
    (bia, caio) = (with_key("bia"), with_key("caio"))
    put_policy(stopped_and_monthly)
    expect bia.get("/me").text_at("downgrade_on") == "2027-03-08"
    expect bia.post("/me/license", "").text_at("outcome") == "notice_withdrawn"
    jump_to("03-08")
    expect bia.get("/me").text_at("role") == "editor"
      and caio.get("/me").text_at("role") == "viewer"
    expect caio.post("/me/license", "").text_at("outcome") == "restored"
    expect team().post("/people/caio/license", "").text_at("outcome") == "already_editor"
    expect team().post("/people/zeca/license", "").status() == 404
    jump_to("03-09")
    expect feed()[2..]
      == ["03-01 notice_withdrawn bia", "03-08 downgraded caio", "03-08 restored caio reused"]
  })
}

test "when two people ask at once for one free license, whatever fails, just one is bought" {
  set_time_limit(120s)
  with_server(() => {
    viewers = set_up_one_free_license()
    replies = simulate(() => tasks.map_index(2, i => viewers[i].post("/me/license", "")))
    for i, reply in replies {
      if reply.end is :status(200) { expect viewers[i].get("/me").text_at("role") == "editor" }
    }

    for viewer in viewers { expect viewer.post("/me/license", "").status() == 200 }
    expect licenses() == (4, 0)
    expect feed()[5..].map(line => copy (line.words().last() else "")) == ["reused", "bought"]
  })
}

// This leaves the store its reserved space. `set_disk_fault(:full)` would fail writes to that too.
test "a license comes back even when the disk is full" {
  with_server(() => {
    viewers = set_up_one_free_license()
    main_host().edit_disk(disk => { disk.free_bytes = 0 })
    expect viewers[0].post("/me/license", "").text_at("outcome") == "restored"
    expect team().post("/people/caio/license", "").text_at("outcome") == "restored"

    power_loss()
    main_host().edit_disk(disk => { disk.free_bytes = 1 << 30 })
    start([])
    expect licenses() == (4, 0)
  })
}

// Handing back

test "a license that's handed back is free at once under any policy, and is given up as usual" {
  policy = each(none, some(stopped), some(waits_for_billing))
  with_server(() => {
    set_up(policy: policy)
    ana = with_key("ana")
    hands_back(ana)
    me = ana.get("/me")
    expect ["role", "idle_days", "downgrade_on"].map(field => me.json_at(field))
      == [`"viewer"`, "2", "null"]
    expect licenses() == (2, 1)

    again = ana.delete("/me/license")
    expect again.status() == 200 and again.body == `{"outcome":"already_viewer"}`
    kill()
    start([])
    expect anas("role") == `"viewer"`
    pass_until("04-01")
    expect feed() == ["03-01 downgraded ana handed_back=true", "04-01 licenses_changed -1"]
  })
}

test "a license that's handed back is reused, and can be asked for and handed back again" {
  with_server(() => {
    set_up()
    ana = with_key("ana")
    hands_back(ana)
    pass_until("03-02")
    add_editors("03-02", ["caio"])
    pass_until("03-03")
    expect ana.post("/me/license", "").text_at("outcome") == "restored" and licenses() == (3, 0)
    hands_back(ana)
    expect licenses() == (3, 1)
    expect feed()[1..] == [
      "03-02 added caio reused",
      "03-03 restored ana bought",
      "03-03 downgraded ana handed_back=true",
    ]
  })
}

test "handing back ends a notice, and an edit from during it then brings nothing back" {
  with_server(() => {
    set_up(ana_stopped)
    pass_until("03-03")
    hands_back(with_key("ana"))
    expect anas("downgrade_on") == "null"
    pass_until("03-04")
    load("ana,2027-03-02\n")
    pass_until("03-31")
    expect feed() == ["03-01 notice_given ana 03-08", "03-03 downgraded ana handed_back=true"]
  })
}

test "someone whom the policy downgraded hasn't handed back, even if they then try to" {
  with_server(() => {
    set_up(ana_stopped)
    pass_until("03-08")
    expect team().get("/events?after=3").json_at("events")
      == `[{"number":4,"date":"2027-03-08","kind":"downgraded","person":"ana"}]`
    expect with_key("ana").delete("/me/license").text_at("outcome") == "already_viewer"
    load("ana,2027-03-02\n")
    expect feed()[2..] == ["03-08 restored ana reused"]
  })
}

test "someone on leave who hands back is still away, and has a license on their day back" {
  with_server(() => {
    set_up()
    away("ana", "03-03", "04-12")
    pass_until("03-04")
    hands_back(with_key("ana"))
    expect anas("is_away") == "true"
    pass_until("04-12")
    expect feed() == [
      "03-03 notice_given ana 03-10",
      "03-04 downgraded ana handed_back=true",
      "04-01 licenses_changed -1",
      "04-12 restored ana bought",
    ]
  })
}

test "the team, a stranger and a leaver can't hand back" {
  with_server(() => {
    set_up()
    ana = with_key("ana")
    expect team().delete("/me/license").status() == 403
    expect team().delete("/people/ana/license").status() == 405
    expect anonymous().delete("/me/license").status() == 401
    away("ana", "03-03")
    pass_until("03-03")
    expect ana.delete("/me/license").status() == 401
    expect anas("role") == `"editor"` and feed() == ["03-03 notice_given ana 03-10"]
  })
}

test "a library's only editor can't hand back until it has another, even when away" {
  (name, is_away) = (each("buttons", "logos"), each(false, true))
  with_server(() => {
    set_up()
    ana = with_key("ana")
    put_library("icons", ["ana", "bia"])
    put_library(name, ["ana"])
    if is_away { away("ana", "03-01", "04-12") }
    refusal = ana.delete("/me/license")
    expect refusal.status() == 409 and refusal.text_at("error") == "only_editor"
    expect anas("role") == `"editor"` and feed() == [] and licenses() == (2, 0)

    put_library(name, ["ana", "bia"])
    hands_back(ana)
    expect with_key("bia").delete("/me/license").status() == 409
  })
}

test "only an edit from after the day of handing back brings a license back" {
  loaded_on = each("03-03", "03-04")
  with_server(() => {
    set_up()
    pass_until("03-02")
    hands_back(with_key("ana"))
    for date in ["03-02", "03-03"] {
      pass_until(date)
      load("ana,2027-03-02\n")
      expect anas("role") == `"viewer"`
    }

    pass_until(loaded_on)
    load("ana,2027-03-03\n")
    expect feed() == ["03-02 downgraded ana handed_back=true", "{loaded_on} restored ana reused"]
  })
}

test "an edit of today that's loaded before handing back doesn't undo it either" {
  with_server(() => {
    set_up()
    load("ana,2027-03-01\n")
    hands_back(with_key("ana"))
    pass_until("03-03")
    expect feed() == ["03-01 downgraded ana handed_back=true"]
  })
}

test "an edit from between two hand-backs doesn't undo the second" {
  with_server(() => {
    set_up()
    ana = with_key("ana")
    hands_back(ana)
    pass_until("03-03")
    expect ana.post("/me/license", "").status() == 200
    hands_back(ana)
    load("ana,2027-03-02\nana,2027-03-03\n")
    pass_until("03-05")
    expect anas("role") == `"viewer"`
  })
}

test "handing back again doesn't put off the day from which an edit counts" {
  with_server(() => {
    set_up()
    ana = with_key("ana")
    hands_back(ana)
    pass_until("03-03")
    expect ana.delete("/me/license").text_at("outcome") == "already_viewer"
    load("ana,2027-03-02\n")
    expect feed()[1..] == ["03-03 restored ana reused"]
  })
}

test "someone who hands back on their day back is restored if the policy is applied again that day" {
  is_applied_again = each(false, true)
  with_server(() => {
    set_up()
    away("ana", "03-02", "03-04")
    pass_until("03-04")
    hands_back(with_key("ana"))
    if is_applied_again { load("") }
    pass_until("03-06")
    expect feed()[1..].join("") == if is_applied_again { "03-04 restored ana reused" } else { "" }
  })
}

test "someone who hands back on their day back is restored if their leave is then extended" {
  with_server(() => {
    set_up()
    away("ana", "03-02", "03-04")
    pass_until("03-04")
    hands_back(with_key("ana"))
    away("ana", "03-02", "04-12")
    expect feed()[1..] == ["03-04 restored ana reused", "03-04 notice_given ana 03-11"]
  })
}

test "a library's only editor who isn't away can hand back, and it then gets a maintainer back" {
  with_server(() => {
    set_up()
    put_library("icons", ["ana", "bia"])
    away("bia", "03-01", "04-12")
    hands_back(with_key("ana"))
    pass_until("03-02")
    expect feed() == [
      "03-01 notice_given bia 03-08",
      "03-01 downgraded ana handed_back=true",
      "03-02 restored ana reused",
    ]
  })
}

test "a library gets back someone whose absence is ended by an edit from the day of handing back" {
  has_edited = each(true, false)
  with_server(() => {
    set_up(policy: none)
    put_library("icons", ["ana", "bia"])
    for person in ["ana", "bia"] { away(person, "03-03", "04-12") }
    pass_until("03-03")
    hands_back(with_key("ana"))
    pass_until("03-04")
    if has_edited { load("ana,2027-03-03\n") }
    expect feed()[1..].join("") == if has_edited { "03-04 restored ana reused" } else { "" }
  })
}

test "someone on notice is spared once their library's other editor hands back" {
  with_server(() => {
    set_up(ana_stopped)
    put_library("icons", ["ana", "bia"])
    pass_until("03-07")
    hands_back(with_key("bia"))
    pass_until("03-09")
    expect feed()[1..] == ["03-07 downgraded bia handed_back=true", "03-08 notice_withdrawn ana"]
  })
}

test "when a library's two editors hand back at once, whatever fails, just one of them does" {
  set_time_limit(120s)
  with_server(() => {
    set_up()
    put_library("icons", ["ana", "bia"])
    editors = [with_key("ana"), with_key("bia")]
    replies = simulate(() => tasks.map_index(2, i => editors[i].delete("/me/license")))
    for i, reply in replies {
      if reply.end is :status(200) { expect editors[i].get("/me").text_at("role") == "viewer" }
    }

    expect editors.map(it => it.delete("/me/license").status()).sorted() == [200, 409]
    expect licenses() == (2, 1) and feed().size == 1
  })
}

test "a hand-back leaves a full disk's reserve to those who ask for a license" {
  with_server(() => {
    set_up()
    ana = with_key("ana")
    main_host().edit_disk(disk => { disk.free_bytes = 0 })
    expect ana.delete("/me/license").status() == 507
    expect anas("role") == `"editor"` and feed() == []
  })
}
