fn period(start: Day, end: Day, price: Price) -> Period {
  Period { start, end, price, minimum: 0, may_reduce: true }
}

test "a bill is rounded once, and half a cent goes up" {
  expect charge(100, 1, 3) == 33.33 and charge(100, 2, 3) == 66.67 and charge(100, 3, 3) == 100
  expect charge(0.01, 15, 30) == 0.01 and charge(0.01, 14, 30) == 0
}

test "the highest price can be billed for the most licenses over two years" {
  expect charge(1_000_000, 100_000 * 731, 1) == 73_100_000_000_000
}

test "only the days that were asked about are billed, each at its period's price" {
  periods = [period(0, 10, 1), period(10, 13, 100), period(13, 17, 10.10), period(17, 20, 1)]
  found = costs(periods, 11, [1, 1, 2, 3, 3])
  expect found.bills == [
    Bill { first_day: 11, last_day: 12, license_days: 2, amount: 66.67 },
    Bill { first_day: 13, last_day: 15, license_days: 8, amount: 20.20 },
  ]

  expect found.total == 86.87
}
