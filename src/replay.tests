// Periods of 10 days from day 0, in which a license costs 1.00 a day.
fn history_of(take people: List<Person>) -> History {
  periods = List.filled_by(6, i => {
    Period { start: i * 10, end: i * 10 + 10, price: 10, minimum: 0, may_reduce: true }
  })

  History { people, libraries: [], periods, loads: [] }
}

fn person(id: PersonId, since: Day, days: [Int]) -> Person {
  Person(id, since, days.map(day => Edit { day, known_on: day + 1 }))
}

const quick = Policy { reclaim: :stopped, stopped_after_days: 5, notice_days: 2 }

test "reclaiming saves from the next billing date, and coming back is a lockout" {
  history = history_of([person("ana", 0, [0, 25])])
  expect replay(history, Policy { reclaim: :nobody }, 0, 29).costs.total == 30
  outcome = replay(history, quick, 0, 29)
  expect outcome.costs.bills.map(bill => bill.license_days) == [10, 0, 5]
  expect outcome.moves["ana"] == Moves { downgrades: [8], lockouts: [25] }
}

test "an edit on the day of a downgrade isn't foreseen" {
  expect replay(history_of([person("ana", 0, [0, 7])]), quick, 0, 9).moves.is_empty()
  expect replay(history_of([person("ana", 0, [0, 8])]), quick, 0, 9).moves["ana"].lockouts == [8]
}

test "an edit that came to light late can't stop a downgrade, but undoes it" {
  ana = Person("ana", 0, [Edit { day: 0, known_on: 1 }, Edit { day: 7, known_on: 12 }])
  outcome = replay(history_of([ana]), quick, 0, 19)
  expect outcome.moves["ana"] == Moves { downgrades: [8], lockouts: [] }
  expect outcome.costs.total == 18
}

test "a downgrade waits for activity that was loaded late, as it would have" {
  history = History { ..history_of([person("ana", 0, [0])]), loads: [(6, 5), (15, 14)] }
  expect replay(history, quick, 0, 19).moves["ana"].downgrades == [15]
}

test "a newcomer reuses a reclaimed license" {
  history = history_of([person("ana", 0, [0]), person("bia", 8, [])])
  expect replay(history, quick, 0, 9).costs.total == 10
  expect replay(history, Policy { reclaim: :nobody }, 0, 9).costs.total == 12
}

test "a library protects whoever maintained it at the time" {
  var history = history_of([person("ana", 0, [0]), person("bia", 0, [0])]), icons = Library {}
  icons.set(0, Set.of(["ana"]))
  icons.set(20, Set.of(["bia"]))
  history.libraries = [icons]
  outcome = replay(history, quick, 0, 29)
  expect outcome.moves["bia"].downgrades == [8] and outcome.moves["ana"].downgrades == [22]
}

test "a library needs a viewer back unless another of its maintainers has joined by that day" {
  for (joins_on, license_days, downgrades) in [(15, 5, 1), (16, 9, 2)] {
    var history = history_of([person("ana", 0, [0]), person("bia", joins_on, [])])
    var icons = Library {}
    icons.set(15, Set.of(["ana", "bia"]))
    history.libraries = [icons]
    outcome = replay(history, quick, 0, 19)
    expect outcome.costs.bills[1].license_days == license_days
    expect outcome.moves["ana"].downgrades.size == downgrades
      and outcome.moves["ana"].lockouts == []
  }
}

test "a replay gives the same answer wherever it is in the calendar" (anywhere: Day) {
  (earliest, latest) = (-719_528, 2_932_896 - 30)
  load_days: List<Int> = each([], [1, 9, 12])
  for start in [earliest, min(Int(anywhere), latest), latest] {
    history = History {
      people: [person("ana", start, [start, start + 25])],
      libraries: [],
      periods: [Period { start, end: start + 30, price: 30, minimum: 0, may_reduce: true }],
      loads: load_days.map(day => (Day(start + day), Day(start + day - 1))),
    }

    outcome = replay(history, quick, start, start + 29)
    expect outcome.costs.total == 30 and outcome.moves["ana"].lockouts == [start + 25]
  }
}
