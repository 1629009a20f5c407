// What's paid for should depend on what the contract says, and not on how it came to be loaded.
import random
import ./calendar { date_of }
import ./contract { Terms }
import ./pool { Notice }

const day_count = 40

fn draw_contract(edit rng: random.Rng) -> Contract {
  var contract = Contract { billing_dates: [date_of(0)], terms: [] }, start = 0
  while start < day_count {
    if start == 0 or rng.below(3) == 0 {
      contract.terms.push(Terms {
        from: date_of(start),
        price: 1,
        minimum_licenses: rng.below(2) * rng.below(8),
        reduces_only_at_renewal: rng.below(2) == 0,
      })
    }

    start += 1 + rng.below(8)
    contract.billing_dates.push(date_of(start))
  }

  contract
}

// Returns as much of a contract as it takes to cover a day.
fn Contract.as_far_as(self, day: Day) -> Contract {
  date = date_of(day)
  Contract {
    billing_dates: copy @billing_dates[..@billing_dates.count(it => it <= date) + 1],
    terms: @terms.filter(it => it.from <= date),
  }
}

// Frees a person's license if they have one, and otherwise gives them one.
fn come_or_go(edit state: State, person: PersonId, today: Day) {
  if state.pool.is_editor(person) {
    state.pool.set_notice(person, Notice { given: today - 1, due: today })
    expect state.pool.downgrade(person, [], today)
  } else {
    add_person(edit state, person, today, today)
    _ = ask(edit state, person, today)
  }
}

test "a contract that's loaded in parts, by each billing date, costs what the whole does" (
  seed: u64,
) {
  var rng = random.new(seed), prompt = State {}, careless = State {}
  contract = draw_contract(edit rng)
  set_contract(edit prompt, contract, 0)
  for today in 0..day_count {
    start_day(edit prompt, today)
    start_day(edit careless, today)
    if careless.period_on(today) is none or rng.below(4) == 0 {
      last_day = today + rng.below(2) * rng.below(day_count - today)
      set_contract(edit careless, contract.as_far_as(last_day), today)
    }

    person: PersonId = "p{rng.below(6)}"
    come_or_go(edit prompt, person, today)
    come_or_go(edit careless, person, today)

    // Loading it again changes nothing, even on a billing date.
    if careless.contract is some(stored) { set_contract(edit careless, stored, today) }
    expect careless.pool.licenses() == prompt.pool.licenses()
  }
}

test "once its minimums are corrected, a contract costs what it would have without the mistake" (
  seed: u64,
) {
  var rng = random.new(seed), right = State {}, corrected = State {}
  (contract, corrected_on) = (draw_contract(edit rng), rng.below(day_count))
  var mistaken = copy contract
  for edit terms in mistaken.terms { terms.minimum_licenses = rng.below(20) }
  set_contract(edit right, contract, 0)
  set_contract(edit corrected, mistaken, 0)
  for today in 0..day_count {
    start_day(edit right, today)
    start_day(edit corrected, today)
    person: PersonId = "p{rng.below(6)}"
    come_or_go(edit right, person, today)
    come_or_go(edit corrected, person, today)
    if today == corrected_on { set_contract(edit corrected, contract, today) }
    if today >= corrected_on { expect corrected.pool.licenses() == right.pool.licenses() }
  }
}
