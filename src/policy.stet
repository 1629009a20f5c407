// A reclaiming policy: how working rhythms are told apart, and which of them give up a license.
import json { Json }
import ./absence { Absence }
import ./calendar { Day }
import ./contract { Period, are_in_order }
import ./known { Edit, Known }
import ./pool { Notice, PersonId, Seat }

pub type Days = Int where 1 <= it <= 365

// `new` is someone who hasn't edited yet, and hasn't had long enough to count as stopped.
pub type Rhythm = daily | monthly | stopped | new

pub type Reclaim = nobody | stopped | stopped_and_monthly

pub data Policy {
  reclaim: Reclaim,
  daily_edit_days: Days = 12,  // A daily user edited on at least this many days...
  window_days: Days = 60,      // ...of this many, which end with their last edit.
  stopped_after_days: Days = 60,
  monthly_idle_days: Days = 14,
  notice_days: Days = 7,
  waits_for_billing: Bool = false,  // puts a downgrade off until the eve of a billing date
} where daily_edit_days <= window_days, "daily_edit_days can't be more than window_days"

pub Policy is Json

pub data Habit { rhythm: Rhythm, idle_days: Size, last_edit: Day? }

// Idle days are counted only where activity has been loaded, so missing data makes nobody idle.
// They start again when a person joins, edits, asks for their license or has a fresh start.
pub fn Policy.habit(self, known: Known, person: PersonId, seat: Seat) -> Habit {
  edits = known.edits_by(person)
  last_edit = edits.last()?.day
  idle_days = if known.first_day is some(first_day) and known.through is some(through) {
    fresh_start = max(seat.asked_on else seat.since, seat.renewed_on else seat.since)
    last_sign = max(max(seat.since, fresh_start), last_edit else first_day)
    max(through - last_sign, 0)
  } else {
    0
  }

  Habit { rhythm: @rhythm(edits, idle_days), idle_days, last_edit }
}

// The window ends at the last edit and not today, so that a daily user on a month's holiday isn't
// mistaken for a monthly visitor.
fn Policy.rhythm(self, edits: [Edit], idle_days: Int) -> Rhythm {
  if idle_days >= @stopped_after_days { return :stopped }
  last = edits.last() else return :new
  earliest_needed = edits.get(edits.size - @daily_edit_days) else return :monthly
  if last.day - earliest_needed.day < @window_days { :daily } else { :monthly }
}

pub fn Policy.reclaims(self, habit: Habit) -> Bool {
  match habit.rhythm {
    :daily | :new => false
    :monthly => @reclaim is :stopped_and_monthly and habit.idle_days >= @monthly_idle_days
    :stopped => @reclaim is not :nobody
  }
}

// Whether someone who is away gives up their license, by a notice that's due on that day.
pub fn Policy.reclaims_during(self, absence: Absence, due: Day) -> Bool {
  back_on = absence.back_on else return true
  @reclaim is not :nobody and due < back_on
}

// Returns the notice to give today. Past the contract's end, there's no billing date to wait for.
pub fn Policy.notice(self, today: Day, periods: [Period]) -> Notice {
  claim result.given == today and result.due >= today + @notice_days

  // It's put off only if the policy says so, and then to the eve of a billing date.
  claim if @waits_for_billing and periods.any(it => it.end > today + @notice_days) {
    periods.any(it => it.start == result.due + 1 or it.end == result.due + 1)
  } else {
    result.due == today + @notice_days
  }

  // It never waits through a billing date on which the license could have been given up.
  claim if are_in_order(periods) {
    every period in periods {
      not (today + @notice_days < period.start <= result.due)
        and not (today + @notice_days < period.end <= result.due)
    }
  }

  earliest = today + @notice_days
  if @waits_for_billing and periods.first_where(it => it.end > earliest) is some(period) {
    billing_date = if period.start > earliest { period.start } else { period.end }
    return Notice { given: today, due: billing_date - 1 }
  }

  Notice { given: today, due: earliest }
}
