// What licenses cost. They're charged by the day, and each period's bill is rounded once.
import ./calendar { Day }
import ./contract { Money, Period, Price }

pub data Bill { first_day: Day, last_day: Day, license_days: Size, amount: Money }

// The amount is the whole number of cents nearest to the exact share of the price, and half a cent
// goes up.
spec fn is_exact(amount: Money, price: Price, license_days: Int, period_days: Int) -> Bool {
  -period_days < 2 * (amount.units * period_days - price.units * license_days) <= period_days
}

// Bills the part of a period that `daily` covers, which is the licenses paid for on each day from
// `from` on. Returns none if it covers no part.
fn bill_for(period: Period, from: Day, daily: [Size]) -> Bill? {
  claim (result is none) == (max(period.start, from) >= min(period.end, from + daily.size))
  claim if result is some(bill) {
    bill.first_day == max(period.start, from)
      and bill.last_day == min(period.end, from + daily.size) - 1
      and bill.license_days == daily[bill.first_day - from..bill.last_day + 1 - from].sum()
      and is_exact(bill.amount, period.price, bill.license_days, period.end - period.start)
  }

  (start, end) = (max(period.start, from), min(period.end, from + daily.size))
  if start >= end { return none }
  license_days = daily[start - from..end - from].sum()
  amount = charge(period.price, license_days, period.end - period.start)
  Bill { first_day: start, last_day: end - 1, license_days, amount }
}

fn charge(price: Price, license_days: Size, period_days: Int) -> Money {
  require period_days >= 1
  claim is_exact(result, price, license_days, period_days)

  // Rounding never adds to the price of licenses that were held for the whole period.
  claim if license_days % period_days == 0 {
    result.units == price.units * (license_days / period_days)
  }

  Money.units(price.units.mul_div(license_days, period_days, :half_up) else panic("a bill fits"))
}

pub type Costs { pub readonly bills: List<Bill>, pub readonly total: Money }
  claim @total.units == @bills.sum(bill => bill.amount.units)

pub fn costs(periods: [Period], from: Day, daily: [Size]) -> Costs {
  claim result.bills == periods.filter_map(period => bill_for(period, from, daily))

  bills = periods.filter_map(period => bill_for(period, from, daily))
  Costs { bills, total: Money.units(bills.sum(bill => bill.amount.units)) }
}
