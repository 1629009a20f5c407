// Scenes about a contract that hasn't started. Each starts on 2027-03-01.
import server/scenarios
import /src/steps { add_people, anas, feed, load, pass_until, team, with_server }

with scenarios

const coming = `{"billing_dates":["2027-04-01","2027-07-01","2027-10-01"],`
  + `"terms":[{"from":"2027-04-01","price":270.00}]}`

// Ana has stopped, and gets notice under a policy with these other fields.
fn give_notice(contract: Str, fields: Str) {
  expect team().put("/contract", contract).status() == 204
  add_people("2026-10-01", ["ana", "bia"])
  expect load("ana,2026-10-05\nbia,2027-02-26\n").status() == 200
  steps.set_policy("\{\"reclaim\":\"stopped\"{fields}}")
}

test "a notice waits for the contract's first billing date, and its license is given up then" {
  with_server(() => {
    give_notice(coming, `,"waits_for_billing":true`)
    pass_until("04-01")
    expect feed()
      == ["03-01 notice_given ana 03-31", "03-31 downgraded ana", "04-01 licenses_changed -1"]
  })
}

test "a notice waits for the second billing date only if it can't run out before the first" {
  (fields, due) = each(
    (`,"waits_for_billing":true,"notice_days":30`, "03-31"),
    (`,"waits_for_billing":true,"notice_days":31`, "06-30"),
    ("", "03-08"),
  )
  with_server(() => {
    give_notice(coming, fields)
    expect feed() == ["03-01 notice_given ana {due}"]
  })
}

test "a notice keeps its date when an earlier billing date turns up" {
  with_server(() => {
    give_notice(coming.replace("04-01", "01-01"), `,"waits_for_billing":true`)
    expect team().put("/contract", coming).status() == 204
    pass_until("03-02")
    expect anas("downgrade_on") == `"2027-06-30"`
  })
}
