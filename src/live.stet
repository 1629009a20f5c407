// The changes that the live service makes to its data. Each one publishes what it decides.
import ./calendar { Day }
import ./contract { Contract }
import ./event { Event }
import ./pool { PersonId }
import ./review { Facts }
import ./state { Entry, State }

fn publish(edit state: State, today: Day, take event: Event) {
  state.feed.insert(state.feed.size() + 1, Entry { day: today, event })
}

pub fn set_contract(edit state: State, take contract: Contract, today: Day) {
  before = state.pool.licenses()
  state.pool.set_minimum(contract.periods().first_where(it => it.covers(today))?.minimum else 0)
  state.contract = contract
  publish_licenses(edit state, today, before)
}

fn publish_licenses(edit state: State, today: Day, before: Size) {
  change = state.pool.licenses() - before
  if change != 0 { publish(edit state, today, :licenses_changed(change)) }
}

// Loading a person again changes nothing, except that an earlier date corrects theirs.
pub fn add_person(edit state: State, person: PersonId, since: Day, today: Day) {
  if state.pool.seats.has(person) { return state.pool.backdate(person, since) }
  source = state.pool.add(person, since)
  publish(edit state, today, if since < today { :imported(person) } else { :added(person, source) })
}

pub fn run_review(edit state: State, today: Day) {
  (known, libraries, periods) = (state.known(today), state.maintainers(), state.periods())
  facts = Facts { policy: state.policy, known, libraries, periods }
  for event in review.review(edit state.pool, facts) { publish(edit state, today, event) }
}

// Runs at midnight, or as soon after as the service is up.
pub fn start_day(edit state: State, today: Day) {
  before = state.pool.licenses()
  if state.periods().first_where(it => it.covers(today)) is some(period) {
    if period.start == today {
      state.pool.start_period(period.minimum, period.may_reduce)
    } else if period.minimum != state.pool.minimum {
      // The service was down on the billing date, so it's too late to give anything up.
      state.pool.start_period(period.minimum, false)
    }
  }

  publish_licenses(edit state, today, before)
  run_review(edit state, today)
}
