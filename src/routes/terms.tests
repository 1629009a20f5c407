// Scenes about a contract that hasn't started. Each starts on 2027-03-01.
import server/scenarios
import /src/steps {
  ana_stopped, anas, feed, pass_until, put_contract, set_up, stopped, waits_for_billing,
  with_server,
}

with scenarios

const coming = `{"billing_dates":["2027-04-01","2027-07-01","2027-10-01"],`
  + `"terms":[{"from":"2027-04-01","price":270.00}]}`

test "a notice waits for the contract's first billing date, and its license is given up then" {
  with_server(() => {
    set_up(ana_stopped, waits_for_billing, coming)
    pass_until("04-01")
    expect feed()
      == ["03-01 notice_given ana 03-31", "03-31 downgraded ana", "04-01 licenses_changed -1"]
  })
}

test "a notice waits for the second billing date only if it can't run out before the first" {
  (policy, due) = each(
    (`{"reclaim":"stopped","waits_for_billing":true,"notice_days":30}`, "03-31"),
    (`{"reclaim":"stopped","waits_for_billing":true,"notice_days":31}`, "06-30"),
    (stopped, "03-08"),
  )
  with_server(() => {
    set_up(ana_stopped, policy, coming)
    expect feed() == ["03-01 notice_given ana {due}"]
  })
}

test "a notice keeps its date when an earlier billing date turns up" {
  with_server(() => {
    set_up(ana_stopped, waits_for_billing, coming.replace("04-01", "01-01"))
    put_contract(coming)
    pass_until("03-02")
    expect anas("downgrade_on") == `"2027-06-30"`
  })
}
