// Days, as the team in Brazil counts them.
import time
import zone

// Rules count in day numbers. Requests and replies have dates.
pub type Day = time.DayNumber

pub fn date_of(day: Day) -> time.Date { time.Date.from_day_number(day) }

// Brasília time has been three hours behind UTC all year round since 2019.
const utc_offset = -3h

pub fn brasilia() -> zone.Zone {
  zone.Zone.from_changes(zone.Offset { seconds: utc_offset.seconds(), name: "BRT" }, [])
}

pub fn day_at(now: Moment) -> Day { time.date(now + utc_offset).day_number() }

expect day_at(Moment.epoch() + 26h + 59m) == 0
expect day_at(Moment.epoch() + 27h) == 1
