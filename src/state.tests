// These tests break the rules in `State.rules` on purpose. The routes never do, so nothing else
// would notice if a rule were weakened.
import ./pool { Notice }

// Returns the rule that an edit breaks. It starts from a team in which Ana and Bia are on notice,
// Ana maintains a library, and one license is free.
fn broken_rule(make_edit: fn(edit State), today: Int = 2) -> Text? {
  var before = State {}, library = Library {}
  for person in ["ana", "bia", "caio"] {
    _ = before.pool.add(person, 0)
    before.pool.set_notice(person, Notice { given: 1, due: 2 })
  }

  expect before.pool.downgrade("caio", [], 2)
  library.set(0, Set.of(["ana"]))
  before.libraries.put("icons", library)
  before.feed.put(1, Entry { day: 2, event: :downgraded("caio") })

  var after = copy before, tx = saved_state.fake_tx("team", Moment.epoch() + 24h * today + 3h)
  make_edit(edit after)
  saved_state.run_rules(before, after, edit tx)
  tx.broken_rule.map(rule => "{rule.text()}")
}

test "a downgrade that was told of no libraries still can't take one's last editor" {
  expect broken_rule(state => expect state.pool.downgrade("bia", [], 2)) is none
  expect broken_rule(state => expect state.pool.downgrade("ana", [], 2))
    == "no downgrade takes a library's last editor"
}

test "a downgrade that was told the wrong day can't cut a notice short" {
  expect broken_rule(state => expect state.pool.downgrade("bia", [], 2), today: 1)
    == "a downgrade waits for its notice to run out"
}

test "licenses can't be added while one is free" {
  expect broken_rule(state => { _ = state.pool.add("davi", 2) }) is none
  expect broken_rule(state => {
    state.pool.set_minimum(4)
    state.pool.start_period(0, false)
  }) == "a license is bought only if none is free"
}

test "the feed only grows" {
  expect broken_rule(state => state.feed.remove(1)) == "the feed only grows"
}

test "there are at most 5,000 people and 500 libraries" {
  expect broken_rule(state => for i in 3..5000 { _ = state.pool.add("p{i}", 2) }) is none
  expect broken_rule(state => for i in 3..5001 { _ = state.pool.add("p{i}", 2) }) is not none
  expect broken_rule(state => for i in 1..500 { state.libraries.put("{i}", Library {}) }) is none
  expect broken_rule(state => for i in 1..501 { state.libraries.put("{i}", Library {}) })
    is not none
}
