// Scenes about the contract and the policy.
import server/scenarios { anonymous, day, kill, start, wait }
import /src/steps {
  add_editors, ana_stopped, anas, away, events, feed, jump_to, licenses, pass_until, put_contract,
  put_policy, quarterly, set_up, stopped, stopped_and_monthly, team, three_rhythms,
  waits_for_billing, with_server,
}

with scenarios

// The contract

test "the contract is checked, kept from strangers, and outlasts a crash" {
  with_server(() => {
    expect team().get("/contract").status() == 404
    expect anonymous().put("/contract", quarterly).status() == 401
    expect team().put("/contract", quarterly.replace("270.00", "270.005")).status() == 400
    expect team().put("/contract", quarterly.replace("2027-07", "2027-02")).text_at("error")
      == "dates_out_of_order"
    put_contract(quarterly)

    kill()
    start([])
    expect team().get("/contract").json_at("terms.0.price") == "270.00"
  })
}

test "a free license is paid for until the renewal, if the contract says so" {
  with_server(() => {
    set_up(three_rhythms, policy: none)
    contract = `{"billing_dates":["2027-03-01","2027-03-10","2027-03-12","2027-03-14"],"terms":[`
      + `{"from":"2027-03-01","price":90,"reduces_only_at_renewal":true},`
      + `{"from":"2027-03-12","price":90,"reduces_only_at_renewal":true}]}`
    put_contract(contract)
    put_policy(stopped)
    jump_to("03-08")
    wait(day * 3)
    expect licenses() == (3, 1)
    wait(day)
    expect feed()[1..] == ["03-08 downgraded caio", "03-12 licenses_changed -1"]
  })
}

test "a billing date that the service was down for gives up nothing" {
  with_server(() => {
    terms = `270.00,"minimum_licenses":5},{"from":"2027-04-01","price":300,"minimum_licenses":1`
    put_contract(quarterly.replace("270.00", terms))
    kill()
    wait(day * 33)
    start([])
    wait(1h)
    expect licenses() == (5, 5)
  })
}

test "a higher minimum applies even if the service was down on its billing date" {
  with_server(() => {
    terms = `270.00},{"from":"2027-04-01","price":300,"minimum_licenses":4`
    put_contract(quarterly.replace("270.00", terms))
    kill()
    wait(day * 33)
    start([])
    wait(1h)
    expect licenses() == (4, 4)
  })
}

// A contract with these billing dates, each given as a month and a day of 2027, and one set of
// terms.
fn contract_of(dates: [Str], minimum: Int) -> Text {
  quoted = dates.map(date => "\"2027-{date}\"")
  terms = "\{\"from\":{quoted[0]},\"price\":90,\"minimum_licenses\":{minimum}}"
  "\{\"billing_dates\":[{quoted.join(",")}],\"terms\":[{terms}]}"
}

test "between billing dates, a contract that corrects nothing gives up no license" {
  with_server(() => {
    first = contract_of(["01-01", "03-03"], 5)
    put_contract(first)
    (days, next) = each(
      (4, first),                               // the same one again, after its end
      (0, contract_of(["03-03", "06-03"], 1)),  // a renewal, ahead of time
      (4, contract_of(["03-03", "06-03"], 1)),  // a renewal, two days late
    )
    wait(day * days)
    put_contract(next)
    expect licenses() == (5, 5)
    expect team().post("/people", `{"people":[{"id":"ana"},{"id":"bia"}]}`).status() == 204
    expect events(1).map(it => copy it.license) == [some("reused"), some("reused")]
  })
}

test "a renewal that's loaded on its billing date gives up the free licenses" {
  with_server(() => {
    set_up(three_rhythms, policy: none)
    end = each("03-10", "06-10")  // The second renews early.
    put_contract(contract_of(["01-01", end], 0))
    put_policy(stopped)
    jump_to("03-08")
    wait(day * 2)
    put_contract(contract_of(["01-01", "03-10", "06-10"], 0))
    expect feed()[1..] == ["03-08 downgraded caio", "03-10 licenses_changed -1"]
  })
}

test "a mistaken minimum can be corrected after a billing date has passed" {
  with_server(() => {
    set_up(three_rhythms, policy: none)
    terms = `270.00,"reduces_only_at_renewal":true,"minimum_licenses":`
    put_contract(quarterly.replace("270.00", "{terms}50"))
    wait(day * 32)
    put_contract(quarterly.replace("270.00", "{terms}5"))
    expect licenses() == (5, 2)
  })
}

// The policy

test "people are told apart by rhythm, and nobody gets notice until there's a policy" {
  with_server(() => {
    set_up(three_rhythms, policy: none)
    people = team().get("/people")
    expect [0, 1, 2].map(i => people.text_at("people.{i}.rhythm"))
      == ["daily", "monthly", "stopped"]
    expect feed() == [] and team().get("/policy").text_at("reclaim") == "nobody"
    expect team().put("/policy", `{"reclaim":"stopped","notice_days":0}`).status() == 400
    expect team().put("/policy", `{"reclaim":"stopped","window_days":5}`).status() == 400
  })
}

test "an idle license is reclaimed with notice, reused, or given up on the billing date" {
  with_server(() => {
    set_up(three_rhythms, stopped_and_monthly)
    expect team().get("/people").text_at("people.2.downgrade_on") == "2027-03-08"
    jump_to("03-07")
    expect licenses() == (3, 0)
    jump_to("03-08")
    add_editors("03-08", ["davi"])
    wait(day * 23)
    expect licenses() == (3, 1)
    wait(day)
    expect feed() == [
      "03-01 notice_given bia 03-08",
      "03-01 notice_given caio 03-08",
      "03-08 downgraded caio",
      "03-08 downgraded bia",
      "03-08 added davi reused",
      "04-01 licenses_changed -1",
    ]
  })
}

// Waiting for billing

test "a downgrade that waits for billing comes on its period's last day" {
  with_server(() => {
    set_up(three_rhythms, waits_for_billing)
    expect team().get("/events?after=3").text_at("events.0.due") == "2027-03-31"
    jump_to("03-30")
    jump_to("03-31")
    wait(day)
    expect feed()[1..] == ["03-31 downgraded caio", "04-01 licenses_changed -1"]
  })
}

const coming = `{"billing_dates":["2027-04-01","2027-07-01","2027-10-01"],`
  + `"terms":[{"from":"2027-04-01","price":270.00}]}`

test "a notice waits for the contract's first billing date, and its license is given up then" {
  with_server(() => {
    set_up(ana_stopped, waits_for_billing, coming)
    pass_until("04-01")
    expect feed()
      == ["03-01 notice_given ana 03-31", "03-31 downgraded ana", "04-01 licenses_changed -1"]
  })
}

test "a notice for leave waits for the contract's first billing date too" {
  with_server(() => {
    set_up(policy: waits_for_billing, contract: coming)
    away("ana", "03-03", "04-12")
    pass_until("04-12")
    expect feed() == [
      "03-03 notice_given ana 03-31",
      "03-31 downgraded ana",
      "04-01 licenses_changed -1",
      "04-12 restored ana bought",
    ]
  })
}

test "a notice waits for the second billing date only if it can't run out before the first" {
  (policy, due) = each(
    (`{"reclaim":"stopped","waits_for_billing":true,"notice_days":30}`, "03-31"),
    (`{"reclaim":"stopped","waits_for_billing":true,"notice_days":31}`, "06-30"),
    (stopped, "03-08"),
  )
  with_server(() => {
    set_up(ana_stopped, policy, coming)
    expect feed() == ["03-01 notice_given ana {due}"]
  })
}

test "a notice keeps its date when an earlier billing date turns up" {
  with_server(() => {
    set_up(ana_stopped, waits_for_billing, coming.replace("04-01", "01-01"))
    put_contract(coming)
    pass_until("03-02")
    expect anas("downgrade_on") == `"2027-06-30"`
  })
}
