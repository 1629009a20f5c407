// Scenes about replays that start after someone has left. Each starts on 2027-03-01, and a date
// with no year is in 2027.
import server/scenarios { Reply }
import /src/steps {
  away, costs_of, licenses, load, pass_until, put_contract, put_library, quarterly, set_up,
  try_replay, with_server,
}

with scenarios

const only_bia = `[{"id":"bia","downgraded_on":["2027-05-05"],"locked_out_on":[]}]`

test "a replay doesn't bill someone who left before its first billing period" {
  set_time_limit(120s)
  with_server(() => {
    set_up()
    away("ana", "03-03")
    pass_until("07-01")
    reply = try_replay(from: "04-01", to: "06-30")
    expect costs_of(reply) == ["270.00", "270.00", "270.00"] and reply.json_at("people") == only_bia
    expect reply.int_at("no_reclaiming.downgrades") == 0

    earlier = try_replay(from: "03-15", to: "03-31")
    expect earlier.json_at("people.0.downgraded_on") == `["2027-03-22"]`
    expect earlier.json_at("proposed.cost") == "102.00"
  })
}

test "a replay bills a past leaver whom a library needs" {
  set_time_limit(120s)
  with_server(() => {
    set_up()
    put_library("icons", ["ana"])
    away("ana", "03-03")
    pass_until("07-01")
    reply = try_replay(from: "04-01", to: "06-30")
    expect costs_of(reply) == ["540.00", "540.00", "540.00"] and reply.json_at("people") == only_bia
  })
}

test "a replay bills a leaver whose leaving wasn't known on its first day" {
  set_time_limit(120s)
  with_server(() => {
    set_up()
    pass_until("04-02")
    away("ana", "03-03")
    pass_until("07-01")
    reply = try_replay(from: "04-01", to: "06-30")
    expect costs_of(reply) == ["540.00", "540.00", "540.00"]
    expect reply.json_at("people.0.downgraded_on") == `["2027-04-09"]`
  })
}

test "a past leaver who comes to edit in a replay is locked out" {
  set_time_limit(120s)
  with_server(() => {
    set_up()
    away("ana", "03-03")
    pass_until("05-11")
    load("ana,2027-05-10\n")
    pass_until("07-01")
    reply = try_replay(from: "04-01", to: "06-30")
    expect reply.json_at("people.0")
      == `{"id":"ana","downgraded_on":[],"locked_out_on":["2027-05-10"]}`
    expect costs_of(reply) == ["270.00", "270.00", "424.29"]
    expect reply.int_at("no_reclaiming.bills.0.license_days") == 143
  })
}

// Returns the license-days of April 1 to 10, when nobody but leavers is reclaimed.
fn early_april() -> Int {
  pass_until("04-11")
  try_replay(from: "04-01", to: "04-10").int_at("no_reclaiming.bills.0.license_days")
}

test "a replay starts without only a leaver who left before the billing date" {
  (from, back_on, license_days) =
    each(("03-31", none, 10), ("04-01", none, 20), ("03-03", some("06-01"), 20))
  with_server(() => {
    set_up()
    away("ana", from, back_on)
    expect early_april() == license_days
  })
}

test "a past leaver's edit from after leaving counts in a replay from the day it was known" {
  (loaded_on, license_days) = each(("04-01", 20), ("04-05", 16))
  with_server(() => {
    set_up()
    away("ana", "03-03")
    pass_until(loaded_on)
    load("ana,2027-03-03\n")
    expect early_april() == license_days
  })
}

test "an earlier return from leave doesn't give a past leaver a license in a replay" {
  with_server(() => {
    set_up()
    away("ana", "03-02", "03-05")
    pass_until("03-05")
    away("ana", "03-10")
    expect early_april() == 10
  })
}

test "a replay has no license for a past leaver even if its first period can't give one up" {
  with_server(() => {
    set_up()
    terms = `270.00,"reduces_only_at_renewal":true`
    put_contract(quarterly.replace("270.00", terms))
    away("ana", "03-03")
    expect early_april() == 10 and licenses() == (2, 1)
  })
}
