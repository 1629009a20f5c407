fn date(text: Str) -> Date { Date.parse(text) else panic("that's a date") }

fn contract(dates: [Str], terms_from: [Str]) -> Contract {
  Contract {
    billing_dates: dates.map(it => date(it)),
    terms: terms_from.map(it => Terms { from: date(it), price: 90 }),
  }
}

test "a contract has to say which terms apply to each period" {
  (jan, feb, mar) = ("2026-01-01", "2026-02-01", "2026-03-01")
  expect contract([jan, feb, mar], [jan, feb]).fault() is none
  expect contract([], []).fault() == :too_few_dates
  expect contract([jan], [jan]).fault() == :too_few_dates
  expect contract([jan, mar, feb], [jan]).fault() == :dates_out_of_order
  expect contract([jan, jan], [jan]).fault() == :dates_out_of_order
  expect contract([jan, feb], []).fault() == :no_first_terms
  expect contract([jan, feb, mar], [feb]).fault() == :no_first_terms
  expect contract([jan, feb, mar], [jan, feb, feb]).fault() == :terms_out_of_order
  expect contract([jan, mar], [jan, feb]).fault() == :terms_mid_period
}

test "a period has the terms in force as it starts, and a renewal may always reduce" {
  var annual =
    contract(["2026-01-01", "2026-02-01", "2026-03-01", "2026-04-01"], ["2026-01-01", "2026-03-01"])
  for edit terms in annual.terms { terms.reduces_only_at_renewal = true }
  annual.terms[1].price = 99.90
  annual.terms[1].minimum_licenses = 5

  periods = annual.periods()
  expect periods.map(it => it.end - it.start) == [31, 28, 31]
  expect periods.map(it => it.price.units) == [9000, 9000, 9990]
  expect periods.map(it => it.minimum) == [0, 0, 5]
  expect periods.map(it => it.may_reduce) == [true, false, true]
}
