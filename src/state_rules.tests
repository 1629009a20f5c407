// These tests break the rules in `State.rules` on purpose. The routes never do, so nothing else
// would notice if a rule were weakened.
import ./absence { Version }
import ./activity { Report }
import ./contract { Terms }
import ./pool { Notice }

// Returns the rule that an edit breaks. It starts from a team in which Ana and Bia are on notice,
// Ana maintains the second of three libraries, and one license is free.
fn broken_rule(
  make_edit: fn(edit State),
  today: Int = 2,
  through: Int = 1,
  take contract: Contract? = none,
  caller: Str = "team",
) -> Text? {
  var before = State { contract }, library = Library {}
  before.pool.set_minimum(before.contract?.terms.first()?.minimum_licenses else 0)
  for person in ["ana", "bia", "caio"] {
    _ = before.pool.add(person, 0)
    before.pool.set_notice(person, Notice { given: 1, due: 2 })
  }

  expect before.pool.downgrade("caio", [], 2)
  before.activity.complete_through(through, 2)
  library.set(0, Set.of(["bia"]))
  library.set(1, Set.of(["ana"]))
  for name in ["buttons", "logos"] { before.libraries.put(name, Library {}) }
  before.libraries.put("icons", library)
  before.feed.put(1, Entry { day: 2, event: :downgraded("caio") })

  var after = copy before, tx = saved_state.fake_tx(caller, Moment.epoch() + 24h * today + 3h)
  make_edit(edit after)
  saved_state.run_rules(before, after, edit tx)
  tx.broken_rule.map(rule => "{rule.text()}")
}

test "a downgrade that was told of no libraries still can't take one's last editor" {
  expect broken_rule(state => expect state.pool.downgrade("bia", [], 2)) is none
  expect broken_rule(state => expect state.pool.downgrade("ana", [], 2))
    == "no downgrade takes a library's last editor"
}

fn hand_over(edit state: State, name: Str, maintainers: [Text]) {
  var library = Library {}
  library.set(2, Set.of(maintainers.map(it => pool.PersonId(it))))
  state.libraries.put(name, library)
}

test "a library can't be handed to viewers alone" {
  name = each("icons", "logos", "new")
  expect broken_rule(state => hand_over(edit state, name, [])) is none
  expect broken_rule(state => hand_over(edit state, name, ["caio", "bia"])) is none
  expect broken_rule(state => hand_over(edit state, name, ["caio"]))
    == "no library is left without an editor"
}

test "a library that's already stored without an editor holds up no change" {
  var before = State {}, tx = saved_state.fake_tx("team", Moment.epoch() + 51h)
  _ = before.pool.add("ana", 0)
  before.pool.set_notice("ana", Notice { given: 1, due: 2 })
  expect before.pool.downgrade("ana", [], 2)
  hand_over(edit before, "icons", ["ana"])

  var after = copy before
  _ = after.pool.add("bia", 2)
  saved_state.run_rules(before, after, edit tx)
  expect tx.broken_rule is none
}

test "a downgrade that was told the wrong day can't cut a notice short" {
  expect broken_rule(state => expect state.pool.downgrade("bia", [], 2), today: 1)
    == "a downgrade waits for its notice to run out"
}

test "a downgrade that was told of no activity still can't take someone who edited" {
  rule = "only someone who stayed away is downgraded"
  expect broken_rule(state => expect state.pool.downgrade("bia", [], 2), through: 0) == rule
  for (day, expected) in [(0, none), (1, some(rule))] {
    expect broken_rule(state => {
      state.activity.record("bia", [Report { day }], 2, takes_history: true)
      expect state.pool.downgrade("bia", [], 2)
    }) == expected
  }
}

// Returns the rule that's broken if a person hands back a day before their notice runs out.
fn broken_by_handing_back(caller: Str, person: PersonId, dated: Day = 1) -> Text? {
  broken_rule(today: 1, caller: caller, make_edit: state => {
    expect state.pool.hand_back(person, [], dated) == :handed_back
  })
}

test "only a person's own key can cut their notice short, and only by handing back that day" {
  rule = "a downgrade waits for its notice to run out"
  expect broken_by_handing_back("person:bia", "bia") is none
  expect broken_by_handing_back(each("", "team", "bia", "person:ana"), "bia") == rule
  expect broken_by_handing_back("person:bia", "bia", dated: 0) == rule
  expect broken_rule(
    make_edit: state => { expect state.pool.downgrade("bia", [], 2) },
    today: 1,
    caller: "person:bia",
  ) == rule
}

test "a person who hands back can't take someone else's license with theirs" {
  expect broken_rule(
    make_edit: state => {
      hand_over(edit state, "icons", [])
      for person in ["bia", "ana"] { expect state.pool.hand_back(person, [], 1) == :handed_back }
    },
    today: 1,
    caller: "person:bia",
  ) == "a downgrade waits for its notice to run out"
}

test "a hand-back that was told of no libraries still can't take one's last editor" {
  expect broken_by_handing_back("person:ana", "ana") == "no downgrade takes a library's last editor"
}

test "a notice can't be short or backdated" {
  rule = "a notice is as long as the policy says"
  expect broken_rule(state => state.pool.set_notice("bia", Notice { given: 2, due: 9 })) is none
  expect broken_rule(state => state.pool.set_notice("bia", Notice { given: 2, due: 8 })) == rule
  expect broken_rule(state => state.pool.set_notice("bia", Notice { given: 1, due: 9 })) == rule
}

// Gives up the free license, under a contract that bills on days 2, 4 and 6 and renews on day 6.
fn reduce(edit state: State, reduces_only_at_renewal: Bool) {
  state.contract = Contract {
    billing_dates: [2, 4, 6, 8].map(day => date_of(day)),
    terms: [2, 6].map(day => Terms { from: date_of(day), price: 1, reduces_only_at_renewal }),
  }

  state.pool.start_period(0, true)
}

test "a license can be given up only on a billing date whose terms allow it" {
  rule = "licenses are given up only as the contract allows"
  expect broken_rule(state => reduce(edit state, false), today: 4) is none
  expect broken_rule(state => reduce(edit state, false), today: 5) == rule
  expect broken_rule(state => reduce(edit state, true), today: 4) == rule
  expect broken_rule(state => reduce(edit state, true), today: 6) is none
  expect broken_rule(state => state.pool.start_period(0, true)) == rule
}

fn one_period(start: Int, end: Int, minimum_licenses: Int) -> Contract {
  Contract {
    billing_dates: [date_of(start), date_of(end)],
    terms: [Terms { from: date_of(start), price: 1, minimum_licenses }],
  }
}

test "between billing dates, only a corrected contract can lower the minimum" {
  rule = "licenses are given up only as the contract allows"
  for (stored, loaded, is_allowed) in [
    (one_period(0, 9, 5), one_period(0, 9, 4), true),
    (one_period(0, 9, 5), one_period(0, 9, 5), false),
    (one_period(0, 9, 5), one_period(3, 9, 4), false),
    (one_period(0, 1, 5), one_period(1, 9, 4), false),
  ] {
    expect broken_rule(contract: stored, make_edit: state => {
      state.contract = loaded
      state.pool.set_minimum(4)
    }) == if is_allowed { none } else { some(rule) }
  }
}

fn store_absence(edit state: State, absence: Absence?) {
  state.absences.put("ana", Record { versions: [Version { known_on: 0, absence }] })
}

test "a leaving, or a day back that's still to come, can't be lost to another absence" {
  (leaving, leave) = (Absence { from: 1 }, Absence { from: 1, back_on: 5 })
  changes: List<(Absence, Absence?, Int, Bool)> = [
    (leaving, none, 4, true),
    (leaving, Absence { from: 9 }, 4, true),
    (leaving, leave, 9, false),
    (leave, none, 4, true),
    (leave, Absence { from: 4 }, 4, true),
    (leave, Absence { from: 5 }, 4, false),
    (leave, Absence { from: 0, back_on: 1 }, 4, false),
    (leave, Absence { from: 5 }, 5, true),
  ]

  for (stored, new, today, is_allowed) in changes {
    var before = State {}, tx = saved_state.fake_tx("team", Moment.epoch() + 24h * today + 3h)
    store_absence(edit before, stored)
    var after = copy before
    store_absence(edit after, new)
    saved_state.run_rules(before, after, edit tx)
    expect tx.broken_rule.map(rule => "{rule.text()}")
      == if is_allowed { none } else { some("one absence doesn't erase another") }
  }
}

test "licenses can't be added while one is free" {
  expect broken_rule(state => { _ = state.pool.add("davi", 2) }) is none
  expect broken_rule(state => {
    state.pool.set_minimum(4)
    state.pool.start_period(0, false)
  }) == "a license is bought only if none is free"
}

test "the feed only grows" {
  expect broken_rule(state => state.feed.remove(1)) == "the feed only grows"
}

test "there are at most 5,000 people and 500 libraries" {
  expect broken_rule(state => for i in 3..5000 { _ = state.pool.add("p{i}", 2) }) is none
  expect broken_rule(state => for i in 3..5001 { _ = state.pool.add("p{i}", 2) }) is not none
  expect broken_rule(state => for i in 3..500 { state.libraries.put("{i}", Library {}) }) is none
  expect broken_rule(state => for i in 3..501 { state.libraries.put("{i}", Library {}) })
    is not none
}
