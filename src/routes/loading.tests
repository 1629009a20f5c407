// Scenes about loading activity. What a replay makes of a load is in replays.tests.
import server/scenarios { Reply, day, main_host, wait }
import /src/steps {
  add_editors, add_many, anas, feed, jump_to, load, put_policy, set_up, stopped,
  stopped_and_monthly, team, three_rhythms, try_load, with_key, with_server,
}

with scenarios

// Reading a file

test "a file with a bad line is refused, and the reply says which" {
  with_server(() => {
    add_editors("2026-10-01", ["ana"])
    for bad in [
      "zeca,2027-01-05,",
      "ana,2027-03-02,",
      "ana,2026-09-30,",
      "ana,2027-02-30,",
      "ana,2027-01-05,2027-01-04",
      "ana,2027-01-05,2027-03-02",
      "ana",
    ] {
      reply = team().post("/activity", "person,date,known_on\nana,2027-01-04,\n{bad}\n", :text)
      expect reply.status() == 400 and reply.text_at("message").lower_ascii().contains("line 3")
    }

    expect team().post("/activity", each("", "<html>"), :text).status() == 400
    expect try_load("", "?through=2027-01-01").text_at("activity_through") == "2027-01-01"
  })
}

test "a file's known_on is read or refused however it's written, and other columns are ignored" {
  with_server(() => {
    add_editors("2026-10-01", ["ana"])
    row = "ana,2027-01-05,2027-01-04\n"  // This is refused if its known_on is read.
    for first in ["known", "Known", "KNOWN", " known", "know"] {
      for rest in ["_on", "_On", "_on ", " on", "-on", "On", "_at", ""] {
        expect team().post("/activity", "person,date,{first}{rest}\n{row}", :text).status() == 400
      }
    }

    for other in ["created_on", "unknown", ""] {
      expect team().post("/activity", "person,date,{other}\n{row}", :text).status() == 200
    }
  })
}

fn try_loading_bytes(file: [u8]) -> Reply {
  team().with_header("content-type", "text/csv").call_with_bytes("POST", "/activity", file)
}

test "a file may have a byte order mark, CRLF line ends and quoted cells, but has to be UTF-8" {
  with_server(() => {
    set_up()
    byte_order_mark: List<u8> = [0xEF, 0xBB, 0xBF]
    lines = "date,file,person\r\n2027-02-27,\"Home, v2\",ana\r\n2027-02-27,Logo,ana\r\n"
    reply = try_loading_bytes(concat([byte_order_mark, lines]))
    expect reply.status() == 200 and reply.int_at("rows") == 2
    expect anas("last_edit") == `"2027-02-27"`

    stray: List<u8> = [0xE3]
    refusal = try_loading_bytes(concat(["date,file,person\n2027-02-27,Bot", stray, "o,ana\n"]))
    expect refusal.status() == 400 and refusal.text_at("error") == "bad_csv"
  })
}

test "a load may use a full disk's reserve" {
  with_server(() => {
    set_up()
    _ = add_many(99)
    main_host().edit_disk(disk => { disk.free_bytes = 0 })
    load("ana,2027-02-27\n")
    expect anas("last_edit") == `"2027-02-27"`
  })
}

// The days that a load vouches for

test "a file of activity is complete through yesterday, unless the team says otherwise" {
  with_server(() => {
    add_editors("2026-10-01", ["ana"])
    expect try_load("ana,2027-01-05\n", "?through=2027-01-31").body
      == `{"rows":1,"activity_through":"2027-01-31"}`
    expect try_load("").text_at("activity_through") == "2027-02-28"
    expect try_load("", "?through=2027-03-01").text_at("error") == "future"
    expect try_load("", "?through=").status() == 400
  })
}

test "a misspelled through vouches for no days" {
  with_server(() => {
    set_up(three_rhythms)
    wait(day * 7)
    _ = try_load("ana,2027-03-02\n", "?thru=2027-03-02")
    load("caio,2027-03-05\n")
    expect feed()[1..] == ["03-08 notice_withdrawn caio"]
  })
}

test "a load goes by the date in its query, whatever that's called, or is refused" (name: Text) {
  with_server(() => {
    reply = try_load("", "?{name.percent_encode()}=2027-01-31")
    expect reply.status() == 400 or reply.text_at("activity_through") == "2027-01-31"
  })
}

test "nobody is downgraded while activity isn't being loaded" {
  with_server(() => {
    set_up(three_rhythms)
    wait(day * 20)
    load("caio,2027-03-04\n")
    expect feed() == ["03-01 notice_given caio 03-08", "03-21 notice_withdrawn caio"]
  })
}

test "late in the evening it's still the same day in Brazil" {
  with_server(() => {
    set_up(three_rhythms, policy: none)
    wait(17h + 30m)
    put_policy(stopped)
    expect try_load("ana,2027-03-01\n").text_at("activity_through") == "2027-02-28"
    expect team().get("/people").text_at("people.0.last_edit") == "2027-02-28"
    expect with_key("caio").post("/me/license", "").status() == 200
    expect feed() == ["03-01 notice_given caio 03-08", "03-01 notice_withdrawn caio"]
  })
}

// Edits of the load's own day

test "an edit on the day of a downgrade stops it, and a viewer's edit undoes one" {
  with_server(() => {
    set_up(three_rhythms, stopped_and_monthly)
    wait(day * 7)
    load("bia,2027-03-08\n")
    load("caio,2027-03-08\n")
    expect feed()[2..]
      == ["03-08 notice_withdrawn bia", "03-08 downgraded caio", "03-08 restored caio reused"]
  })
}

test "a viewer whose edit is in a load reuses the license that the same load frees" {
  with_server(() => {
    set_up(three_rhythms)
    jump_to("03-08")
    add_editors("03-08", ["davi"])
    put_policy(stopped_and_monthly)
    wait(day * 7)
    load("caio,2027-03-15\nana,2027-03-15\n")
    expect feed()[4..] == ["03-15 downgraded bia", "03-15 restored caio reused"]
  })
}
