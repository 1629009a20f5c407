const usual = Policy { reclaim: :stopped_and_monthly }

// What is known on the day after `through`, if Ana edited on these days and Bia did on day 0.
fn known_through(through: Day, days: [Int]) -> Known {
  var known = Known(through + 1)
  known.complete_through(through)
  known.learn("bia", Edit { day: 0, known_on: 1 })
  for day in days { known.learn("ana", Edit { day, known_on: day + 1 }) }
  known
}

fn habit(through: Day, days: [Int], seat: Seat = Seat { since: 0 }) -> Habit {
  usual.habit(known_through(through, days), "ana", seat)
}

const eleven_days = [90, 91, 92, 93, 94, 95, 96, 97, 98, 99, 100]

test "a daily user edited on 12 of the 60 days up to their last edit" {
  expect habit(100, eleven_days + [41]).rhythm == :daily
  expect habit(100, eleven_days + [40]).rhythm == :monthly
  expect habit(100, eleven_days + [95]).rhythm == :monthly
}

test "a daily user keeps their license through a holiday, until they have stopped" {
  away = habit(159, eleven_days + [89])
  expect away.rhythm == :daily and not usual.reclaims(away)
  gone = habit(160, eleven_days + [89])
  expect gone.rhythm == :stopped and usual.reclaims(gone)
  expect Policy { reclaim: :stopped }.reclaims(gone)
  expect not Policy { reclaim: :nobody }.reclaims(gone)
}

test "a monthly visitor gives up their license between visits, if the policy says so" {
  expect not usual.reclaims(habit(113, [70, 100]))
  expect usual.reclaims(habit(114, [70, 100]))
  expect not Policy { reclaim: :stopped }.reclaims(habit(114, [70, 100]))
}

test "joining or asking starts the count of idle days again" {
  expect habit(159, [], Seat { since: 100 }).rhythm == :new
  expect habit(160, [], Seat { since: 100 }).rhythm == :stopped
  expect habit(160, [10], Seat { since: 0, asked_on: 150 }).idle_days == 10
}

test "nobody is idle on days whose activity wasn't loaded" {
  var known = Known(500)
  expect usual.habit(known, "ana", Seat { since: 0 }).idle_days == 0
  known.learn("bia", Edit { day: 200, known_on: 201 })
  known.complete_through(210)
  expect usual.habit(known, "ana", Seat { since: 0 }).idle_days == 10
}

test "waiting for billing never shortens a notice" {
  periods = [(0, 30), (30, 60)].map(((start, end)) => Period {
    start,
    end,
    price: 1,
    minimum: 0,
    may_reduce: true,
  })

  patient = Policy { ..usual, waits_for_billing: true }
  expect usual.notice(10, periods).due == 17
  expect [10, 22, 23, 53].map(today => patient.notice(today, periods).due) == [29, 29, 59, 60]
}
