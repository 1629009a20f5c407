// The route that compares a policy with the one in force, and with reclaiming nothing.
import error
import json { Json }
import time { Date }
import server/http { Later, Request, Staff }
import server/verbs { Verbs }
import /src/calendar { date_of }
import /src/contract { Money }
import /src/policy { Policy }
import /src/pool { PersonId }
import /src/replay { Outcome, Refusal, max_days }
import /src/state { State, database }
import ./query

pub fn add_routes(edit router: http.Router<Text>) {
  router.with(http.Options { time_limit: 60s, cpu: 60s, memory: 1 << 30 }, group => {
    group.read("POST /replays", compare)
  })
}

data Wanted is Json { policy: Policy, from: Date? = none, to: Date? = none }

table error_for(refusal: Refusal) -> error.Error {
  :no_contract      => error.conflict("Load the contract first.", code: "no_contract")
  :no_activity      => error.conflict("Load some activity first.", code: "no_activity")
  :past_activity    => error.conflict("Activity isn't complete that far.", code: "no_activity")
  :outside_contract => error.conflict("The billing dates don't cover those days.", code: "no_contract")
  :bad_length       => error.bad_request("A replay covers 1 to {max_days} days.", code: "bad_dates")
}

data BillView { from: Date, to: Date, license_days: Int, amount: Money }
data Summary { cost: Money, downgrades: Int, lockouts: Int, bills: List<BillView> }

spec fn Summary.adds_up(self) -> Bool { @cost.units == @bills.sum(bill => bill.amount.units) }

fn summary_of(outcome: Outcome) -> Summary {
  claim result.adds_up()
  claim result.bills.map(it => (it.license_days, it.amount.units))
    == outcome.costs.bills.map(it => (Int(it.license_days), it.amount.units))

  Summary {
    cost: outcome.costs.total,
    downgrades: outcome.moves.values().sum(it => it.downgrades.size),
    lockouts: outcome.moves.values().sum(it => it.lockouts.size),
    bills: outcome.costs.bills.map(bill => BillView {
      from: date_of(bill.first_day),
      to: date_of(bill.last_day),
      license_days: bill.license_days,
      amount: bill.amount,
    }),
  }
}

data Affected { id: Text, downgraded_on: List<Date>, locked_out_on: List<Date> }

fn affected_by(outcome: Outcome) -> List<Affected> {
  outcome.moves.keys().sorted().map(id => Affected {
    id,
    downgraded_on: outcome.moves[id].downgrades.map(day => date_of(day)),
    locked_out_on: outcome.moves[id].lockouts.map(day => date_of(day)),
  })
}

data Comparison {
  from: Date,
  to: Date,
  activity_from: Date?,
  saved_against_current: Money,
  saved_against_no_reclaiming: Money,
  proposed: Summary,
  current: Summary,
  no_reclaiming: Summary,
  people: List<Affected>,  // under the proposed policy
}

Comparison is Json { writes_null = true }

fn comparison_of(state: State, wanted: Wanted) -> Comparison {
  claim before replay.replay(replayed, _, _, _) {
    last State.history(state) returned stored and identical(stored, replayed)
  }

  claim if succeeds {
    result.saved_against_current.units == result.current.cost.units - result.proposed.cost.units
      and result.saved_against_no_reclaiming.units
        == result.no_reclaiming.cost.units - result.proposed.cost.units
  }

  claim if succeeds {
    result.proposed.adds_up() and result.current.adds_up() and result.no_reclaiming.adds_up()
  }

  (from, to) = replay.choose_days(
    state.periods(),
    state.activity.through(),
    wanted.from?.day_number(),
    wanted.to?.day_number(),
  ) catch refusal {
    fail error_for(refusal)
  }

  history = state.history()
  outcome = replay.replay(history, wanted.policy, from, to)
  proposed = summary_of(outcome)
  current = summary_of(replay.replay(history, state.policy, from, to))
  no_reclaiming = summary_of(replay.replay(history, Policy { reclaim: :nobody }, from, to))
  Comparison {
    from: date_of(from),
    to: date_of(to),
    activity_from: history.first_edit().map(day => date_of(day)),
    saved_against_current: current.cost - proposed.cost,
    saved_against_no_reclaiming: no_reclaiming.cost - proposed.cost,
    proposed,
    current,
    no_reclaiming,
    people: affected_by(outcome),
  }
}

fn compare(_: Staff<Text>, request: Request, body: Later<Wanted>) -> Comparison {
  query.require_none(request)

  // allow(mass-assignment): the policy is only tried, and nothing is saved.
  wanted = body.read()
  database.read(request, state => comparison_of(state, wanted))
}
