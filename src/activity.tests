fn reports(days: [Int]) -> List<Report> { days.map(day => Report { day }) }

fn known_edits(activity: Activity, today: Day, latest: Size = 100) -> List<(Int, Int)> {
  activity.known_today(["ana"], today, latest).edits_by("ana").map(it => (it.day, it.known_on))
}

test "history is known day by day, and later edits from the day that they're loaded" {
  var activity = Activity()
  activity.record(
    "ana",
    reports([90, 10, 10]) + [Report { day: 20, known_on: 50 }],
    100,
    takes_history: true,
  )
  activity.complete_through(99, 100)
  activity.record("ana", reports([30, 90, 101]), 107, takes_history: true)
  activity.record("ana", reports([101]), 110, takes_history: true)
  expect known_edits(activity, 110) == [(10, 11), (20, 50), (30, 31), (90, 91), (101, 107)]
}

test "once history isn't taken, a new edit is known from its load however old it is" {
  var activity = Activity()
  activity.record("ana", reports([10]), 100, takes_history: true)
  activity.complete_through(99, 100)
  late = reports([10, 30, 107]) + [Report { day: 20, known_on: 50 }]
  activity.record("ana", late, 107, takes_history: false)
  expect known_edits(activity, 108) == [(10, 11), (20, 50), (30, 107), (107, 108)]
}

test "within one load, an edit keeps the earliest of its dates, given or not" {
  var activity = Activity()
  rows = [Report { day: 20, known_on: 50 }, Report { day: 20 }]
  activity.record("ana", each(rows.list(), rows.reversed()), 100, takes_history: true)
  expect known_edits(activity, 100) == [(20, 21)]
}

test "today's edit is known tomorrow" {
  var activity = Activity()
  activity.record("ana", reports([100]), 100, takes_history: true)
  expect known_edits(activity, 100) == [] and known_edits(activity, 101) == [(100, 101)]
}

test "a review is given the first edit and the latest, across pages" {
  var activity = Activity()
  activity.record("ana", reports([1, 2, 400, 731, 732, 1500]), 2000, takes_history: true)
  activity.record("ana.maria", reports([1600]), 2000, takes_history: true)
  expect known_edits(activity, 2000, latest: 3).map(it => it.0) == [1, 731, 732, 1500]
}

test "loading old activity doesn't make newer days incomplete" {
  var activity = Activity()
  expect activity.through() is none
  activity.complete_through(99, 100)
  activity.complete_through(50, 101)
  expect activity.through() == 99
}

// Days on both sides of a page's end, and a few years apart.
type NearPageEnd = Int where 0 <= it < 24

fn spread(near: NearPageEnd) -> Day { near / 8 * page_days * 2 + page_days - 4 + near % 8 }

test "a review is given the same first and latest edits as a plain list has" (
  loads: List<List<NearPageEnd>>,
  last: NearPageEnd,
  latest: NearPageEnd,
) {
  var activity = Activity(), days = Set<Int>()
  for load in loads {
    activity.record("ana", load.map(it => Report { day: spread(it) }), 5000, takes_history: true)
    days.extend(load.map(it => Int(spread(it))))
  }

  in_order = days.keys().sorted()
  expect activity.edits_by("ana").map(it => Int(it.day)) == in_order

  today = spread(last)
  expect activity.edits_from("ana", today).map(it => Int(it.day))
    == in_order.filter(day => day >= today)

  past = in_order.filter(day => day < today)
  expect known_edits(activity, today, latest).map(it => it.0)
    == past.filter(day => day == past[0] or past.last_items(latest).has(day))
}
