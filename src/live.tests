// Tests of the live changes, with no server.
import random
import system { FakeDisk }
import tasks
import server/rules
import server/saved_state
import ./calendar { date_of, day_at }
import ./contract { Terms }
import ./pool { Notice }
import ./state { database }

const day_count = 40

fn draw_contract(edit rng: random.Rng) -> Contract {
  var contract = Contract { billing_dates: [date_of(0)], terms: [] }, start = 0
  while start < day_count {
    if start == 0 or rng.below(3) == 0 {
      contract.terms.push(Terms {
        from: date_of(start),
        price: 1,
        minimum_licenses: rng.below(2) * rng.below(8),
        reduces_only_at_renewal: rng.below(2) == 0,
      })
    }

    start += 1 + rng.below(8)
    contract.billing_dates.push(date_of(start))
  }

  contract
}

// Returns as much of a contract as it takes to cover a day.
fn Contract.as_far_as(self, day: Day) -> Contract {
  date = date_of(day)
  Contract {
    billing_dates: copy @billing_dates[..@billing_dates.count(it => it <= date) + 1],
    terms: @terms.filter(it => it.from <= date),
  }
}

// Frees a person's license if they have one, and otherwise gives them one.
fn come_or_go(edit state: State, person: PersonId, today: Day) {
  if state.pool.is_editor(person) {
    state.pool.set_notice(person, Notice { given: today - 1, due: today })
    expect state.pool.downgrade(person, [], today)
  } else {
    add_person(edit state, person, today, today)
    _ = ask(edit state, person, today)
  }
}

// What's paid for should depend on what the contract says, and not on how it came to be loaded.
test "a contract that's loaded in parts, by each billing date, costs what the whole does" (
  seed: u64,
) {
  var rng = random.new(seed), prompt = State {}, careless = State {}
  contract = draw_contract(edit rng)
  set_contract(edit prompt, contract, 0)
  for today in 0..day_count {
    start_day(edit prompt, today)
    start_day(edit careless, today)
    if careless.period_on(today) is none or rng.below(4) == 0 {
      last_day = today + rng.below(2) * rng.below(day_count - today)
      set_contract(edit careless, contract.as_far_as(last_day), today)
    }

    person: PersonId = "p{rng.below(6)}"
    come_or_go(edit prompt, person, today)
    come_or_go(edit careless, person, today)

    // Loading it again changes nothing, even on a billing date.
    if careless.contract is some(stored) { set_contract(edit careless, stored, today) }
    expect careless.pool.licenses() == prompt.pool.licenses()
  }
}

test "once its minimums are corrected, a contract costs what it would have without the mistake" (
  seed: u64,
) {
  var rng = random.new(seed), right = State {}, corrected = State {}
  (contract, corrected_on) = (draw_contract(edit rng), rng.below(day_count))
  var mistaken = copy contract
  for edit terms in mistaken.terms { terms.minimum_licenses = rng.below(20) }
  set_contract(edit right, contract, 0)
  set_contract(edit corrected, mistaken, 0)
  for today in 0..day_count {
    start_day(edit right, today)
    start_day(edit corrected, today)
    person: PersonId = "p{rng.below(6)}"
    come_or_go(edit right, person, today)
    come_or_go(edit corrected, person, today)
    if today == corrected_on { set_contract(edit corrected, contract, today) }
    if today >= corrected_on { expect corrected.pool.licenses() == right.pool.licenses() }
  }
}

// Ana and Bia are viewers, and maintain a library. An older release could store that.
fn with_stranded_library() -> State {
  var state = State {}, icons = Library {}
  for person in ["ana", "bia", "ana", "bia"] { come_or_go(edit state, person, 10) }
  icons.set(10, Set.of(["ana", "bia"]))
  state.libraries.put("icons", icons)
  state
}

fn events_after(state: State, number: Int) -> List<Event> {
  state.feed.all().after(number).values().map(entry => copy entry.event)
}

test "a library that's stored without an editor gets one at midnight" {
  var state = with_stranded_library()
  start_day(edit state, 11)
  expect events_after(state, 2) == [:restored("bia", :reused)]
}

test "a library needs nobody else back if a load says that one of its viewers edited today" {
  var state = with_stranded_library()
  review_load(edit state, ["ana"], 11)
  expect events_after(state, 2) == [:restored("ana", :reused)]
}

// The service was down from day 11, and the team's call gets in before the nightly job does.
test "after an outage, a return is made by the record that stood on its day" {
  today = each(12, 15)
  new = each(none, some(Absence { from: 5 }), some(Absence { from: 30, back_on: 40 }))
  var state = State {}
  for person in ["ana", "bia", "ana", "bia"] { come_or_go(edit state, person, 1) }
  set_absence(edit state, "ana", Absence { from: 5, back_on: 12 }, 10, 10)

  var late = copy state
  set_absence(edit state, "ana", new, today, today)
  expect state.pool.is_editor("ana")

  set_absence(edit late, "bia", Absence { from: 5, back_on: 11 }, today, today)
  start_day(edit late, today)
  expect events_after(late, 2) == [:restored("ana", :reused)]
}

// Saves a change, under `State.rules`.
fn change(make_edit: fn(edit State, Day)) {
  database.change(rules.no_caller(), (state, tx) => make_edit(edit state, day_at(tx.now)))
}

// A request has 256 MiB. This is less, so that a smaller history is enough to fill it.
const little_memory = tasks.Limits { memory: 2 << 20 }

fn hand_over_often(edit state: State, people: [PersonId], today: Day) {
  var library = Library {}
  for ago in reverse 0..100 { library.set(today - ago, Set.of(people[ago % 2..])) }
  for i in 0..20 { state.libraries.put("{i}", library) }
}

test "a license comes back however long the libraries' history is"
    with Fs, Disk, FileInfo, FileControl = FakeDisk.new() {
  people = List.filled_by(100, i => PersonId("p{i}"))
  with saved_state.Store = database.open() {
    change((state, today) => {
      for person in people { add_person(edit state, person, today, today) }
      hand_over_often(edit state, people, today)
    })

    tasks.isolated(limits: little_memory, () => {
      change((state, today) => expect ask(edit state, "p0", today) == :already_editor)
    })
  }
}

type Growth = handovers | edits | events | absences

test "a notice, a downgrade and the way back take little memory, whichever history has built up"
    with Fs, Disk, FileInfo, FileControl = FakeDisk.new() {
  (people, growth) = (List.filled_by(100, i => PersonId("p{i}")), each(Growth.all))
  with saved_state.Store = database.open() {
    change((state, today) => {
      days_worked = if growth is :edits { 4000 } else { 1 }
      reports = List.filled_by(days_worked, i => Report { day: today - 100 - i })
      for person in people {
        add_person(edit state, person, today - 5000, today)
        state.activity.record(person, reports, today, takes_history: true)
      }

      if growth is :handovers { hand_over_often(edit state, people, today) }
      if growth is :events {
        for _ in 0..50_000 { publish(edit state, today, :imported("p0")) }
      }

      if growth is :absences {
        var record = Record {}
        for ago in reverse 0..2000 { record.set(today - ago, Absence { from: today + 100 + ago }) }
        for person in people { state.absences.put(person, record) }
      }

      state.policy = Policy { reclaim: :stopped }
    })

    tasks.isolated(limits: little_memory, () => {
      for _ in 0..2 {
        change((state, today) => {
          load_activity(edit state, [("p0", [Report { day: today }])], today - 1, today)
        })

        _ = tasks.sleep(24h * 7)
        change((state, today) => start_day(edit state, today))
      }

      change((state, today) => expect ask(edit state, "p1", today) == :restored(:reused))
    })
  }
}

test "an edit of today doesn't undo a hand-back, even if the clock has been set back since" {
  var state = State {}
  add_person(edit state, "ana", 1, 1)
  expect hand_back(edit state, "ana", 11) == :handed_back
  review_load(edit state, ["ana"], each(10, 11))
  expect events_after(state, 1) == [:handed_back("ana")]
}
