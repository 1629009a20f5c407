// A person's leave or their leaving, and what was on record about it over time.
import ./calendar { Day }

// `from` is the first day away. Someone with no day back is a leaver.
pub data Absence { from: Day, back_on: Day? = none } where is_in_order(from, back_on)

pub fn is_in_order(from: Day, back_on: Day?) -> Bool {
  if back_on is some(day) { from < day } else { true }
}

pub data Version { known_on: Day, absence: Absence? }
pub data Record { versions: List<Version> = [] }  // earliest first

// Records an absence, or none, in place of whatever was recorded from a day on.
pub fn Record.set(edit self, known_on: Day, absence: Absence?) {
  claim @current() == absence
  claim every day: Day {
    @as_known_on(day) == if day < known_on { (old self).as_known_on(day) } else { absence }
  }

  @versions.retain(version => version.known_on < known_on)
  if @current() != absence { @versions.push(Version { known_on, absence }) }
}

pub fn Record.as_known_on(self, day: Int) -> Absence? {
  (try @versions.last_where(version => version.known_on <= day)).absence
}

pub fn Record.current(self) -> Absence? { (try @versions.last()).absence }

test "a record remembers what was known on each day" {
  (leave, leaving) = (Absence { from: 5, back_on: 50 }, Absence { from: 5 })
  var record = Record {}
  record.set(10, leave)
  record.set(40, leave)
  record.set(30, none)
  record.set(20, leaving)
  record.set(25, leaving)
  record.set(35, none)
  expect [9, 19, 20, 34, 35].map(day => record.as_known_on(day))
    == [none, some(leave), some(leaving), some(leaving), none]
  expect record.versions.size == 3 and record.current() is none
}
