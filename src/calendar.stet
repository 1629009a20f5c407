// Days, as the team in Brazil counts them.
import time

// Rules count in day numbers. Requests and replies have dates.
pub type Day = time.DayNumber

pub fn date_of(day: Day) -> time.Date { time.Date.from_day_number(day) }
