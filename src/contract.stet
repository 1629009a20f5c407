// The contract with the design tool's vendor: when it bills, and on what terms.
import json { Json }
import time { Date }
import ./calendar { Day }

pub type Money = Decimal(2)
pub type Price = Money where 0 <= it <= 1_000_000
pub type Minimum = Int where 0 <= it <= 100_000

// Terms apply from one billing date until the next terms begin, which is a renewal.
pub data Terms {
  from: Date,
  price: Price,  // for one license for one billing period
  minimum_licenses: Minimum = 0,
  reduces_only_at_renewal: Bool = false,
}

// A billing period runs from one billing date up to the next, so the last date only ends a period.
pub data Contract { billing_dates: List<Date>, terms: List<Terms> }
pub Contract is Json

pub data Period {
  start: Day,
  end: Day,  // the next billing date, which is not part of the period
  price: Price,
  minimum: Minimum,
  may_reduce: Bool,  // whether free licenses can be given up as it starts
} where start < end

pub table Fault      | message: Literal {
  too_few_dates      | "There must be at least two billing dates."
  dates_out_of_order | "Each billing date must be later than the one before."
  no_first_terms     | "The first terms must be from the first billing date."
  terms_out_of_order | "Each set of terms must be from a later date than the one before."
  terms_mid_period   | "Terms must be from a billing date."
}

pub fn Contract.fault(self) -> Fault? {
  if @billing_dates.size < 2 { return :too_few_dates }
  if not is_rising(@billing_dates) { return :dates_out_of_order }
  if @terms.first()?.from != some(@billing_dates[0]) { return :no_first_terms }
  if not is_rising(@terms.map(terms => terms.from)) { return :terms_out_of_order }
  if not @terms.all(terms => @billing_dates.has(terms.from)) { return :terms_mid_period }
  none
}

fn is_rising(dates: [Date]) -> Bool {
  every i in 1..dates.size { dates[i - 1] < dates[i] }
}

pub spec fn are_in_order(periods: [Period]) -> Bool {
  every i in 0..periods.size {
    every j in 0..i { periods[j].end <= periods[i].start }
  }
}

// Returns the billing periods in order, with no gaps between them.
pub fn Contract.periods(self) -> List<Period> {
  require @fault() is none
  claim result.size == @billing_dates.size - 1 and are_in_order(result)
  claim every i, period in result {
    period.start == @billing_dates[i].day_number()
      and period.end == @billing_dates[i + 1].day_number()
      and @terms.last_where(it => it.from <= @billing_dates[i]) is some(terms)
      and period.price == terms.price
      and period.minimum == terms.minimum_licenses
      and period.may_reduce
        == (terms.from == @billing_dates[i] or not terms.reduces_only_at_renewal)
  }

  var periods = List<Period>()
  for i in 1..@billing_dates.size {
    start = @billing_dates[i - 1]
    terms = @terms.last_where(it => it.from <= start) else panic("the first terms cover it")
    periods.push(Period {
      start: start.day_number(),
      end: @billing_dates[i].day_number(),
      price: terms.price,
      minimum: terms.minimum_licenses,
      may_reduce: terms.from == start or not terms.reduces_only_at_renewal,
    })
  }

  periods
}

pub fn Period.covers(self, day: Day) -> Bool { @start <= day < @end }

pub fn Period.reduces_on(self, day: Day) -> Bool { day == @start and @may_reduce }
