// The route that compares a policy with the one in force, and with reclaiming nothing.
import error
import json { Json }
import time { Date }
import server/http { Later, Request, Staff }
import server/verbs { Verbs }
import /src/calendar { Day, date_of }
import /src/contract { Money }
import /src/policy { Policy }
import /src/pool { PersonId }
import /src/replay { History, Outcome, Person }
import /src/state { State, database }
import ./query

pub fn add_routes(edit router: http.Router<Text>) {
  router.with(http.Options { time_limit: 60s, cpu: 60s, memory: 1 << 30 }, group => {
    group.read("POST /replays", compare)
  })
}

const max_days = 731

data Wanted is Json { policy: Policy, from: Date? = none, to: Date? = none }

// Unless it's given dates, a replay covers the latest 365 days that have both activity and terms.
fn days_of(state: State, wanted: Wanted) -> (Day, Day) {
  periods = state.periods()
  first = periods.first() else fail error.conflict("Load the contract first.", code: "no_contract")
  (start, end) = (first.start, periods[periods.size - 1].end)
  through = state.activity.through()
    else fail error.conflict("Load some activity first.", code: "no_activity")
  to = wanted.to?.day_number() else min(through, end - 1)
  from = wanted.from?.day_number() else max(to - 364, start)
  if to > through {
    fail error.conflict("Activity isn't complete that far.", code: "no_activity")
  }

  if min(from, to) < start or to >= end {
    fail error.conflict("The billing dates don't cover those days.", code: "no_contract")
  }

  error.check(0 <= to - from < max_days, "A replay covers 1 to {max_days} days.", code: "bad_dates")
  (from, to)
}

fn history_of(state: State) -> History {
  claim identical(result.libraries, state.libraries.entries().map(row => row.1))
  claim result.periods == state.periods()
  claim result.loads == state.activity.loads_in_order()
  claim every id: PersonId { result.absences.get(id) == state.absences.row(id) }
  claim every person in result.people {
    every news in person.news { state.activity.has(person.id, news) }
  }

  History {
    people: state.pool.seats.map((id, seat) => Person(id, seat.since, state.activity.edits_by(id))),
    libraries: state.libraries.all().values(),
    periods: state.periods(),
    loads: state.activity.loads_in_order(),
    absences: state.absences.all().to_map(),
  }
}

data BillView { from: Date, to: Date, license_days: Int, amount: Money }
data Summary { cost: Money, downgrades: Int, lockouts: Int, bills: List<BillView> }

spec fn Summary.adds_up(self) -> Bool { @cost.units == @bills.sum(bill => bill.amount.units) }

fn summary_of(outcome: Outcome) -> Summary {
  claim result.adds_up()
  claim result.bills.map(it => (it.license_days, it.amount.units))
    == outcome.costs.bills.map(it => (Int(it.license_days), it.amount.units))

  Summary {
    cost: outcome.costs.total,
    downgrades: outcome.moves.values().sum(it => it.downgrades.size),
    lockouts: outcome.moves.values().sum(it => it.lockouts.size),
    bills: outcome.costs.bills.map(bill => BillView {
      from: date_of(bill.first_day),
      to: date_of(bill.last_day),
      license_days: bill.license_days,
      amount: bill.amount,
    }),
  }
}

data Affected { id: Text, downgraded_on: List<Date>, locked_out_on: List<Date> }

fn affected_by(outcome: Outcome) -> List<Affected> {
  outcome.moves.keys().sorted().map(id => Affected {
    id,
    downgraded_on: outcome.moves[id].downgrades.map(day => date_of(day)),
    locked_out_on: outcome.moves[id].lockouts.map(day => date_of(day)),
  })
}

data Comparison {
  from: Date,
  to: Date,
  activity_from: Date?,
  saved_against_current: Money,
  saved_against_no_reclaiming: Money,
  proposed: Summary,
  current: Summary,
  no_reclaiming: Summary,
  people: List<Affected>,  // under the proposed policy
}

Comparison is Json { writes_null = true }

fn comparison_of(state: State, wanted: Wanted) -> Comparison {
  claim before replay.replay(replayed, _, _, _) {
    last history_of(state) returned stored and identical(stored, replayed)
  }

  claim if succeeds {
    result.saved_against_current.units == result.current.cost.units - result.proposed.cost.units
      and result.saved_against_no_reclaiming.units
        == result.no_reclaiming.cost.units - result.proposed.cost.units
  }

  claim if succeeds {
    result.proposed.adds_up() and result.current.adds_up() and result.no_reclaiming.adds_up()
  }

  (from, to) = days_of(state, wanted)
  history = history_of(state)
  outcome = replay.replay(history, wanted.policy, from, to)
  proposed = summary_of(outcome)
  current = summary_of(replay.replay(history, state.policy, from, to))
  no_reclaiming = summary_of(replay.replay(history, Policy { reclaim: :nobody }, from, to))
  Comparison {
    from: date_of(from),
    to: date_of(to),
    activity_from: history.first_edit().map(day => date_of(day)),
    saved_against_current: current.cost - proposed.cost,
    saved_against_no_reclaiming: no_reclaiming.cost - proposed.cost,
    proposed,
    current,
    no_reclaiming,
    people: affected_by(outcome),
  }
}

fn compare(_: Staff<Text>, request: Request, body: Later<Wanted>) -> Comparison {
  query.require_none(request)

  // allow(mass-assignment): the policy is only tried, and nothing is saved.
  wanted = body.read()
  database.read(request, state => comparison_of(state, wanted))
}
