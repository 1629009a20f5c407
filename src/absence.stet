// A person's leave or their leaving, and what was on record about it over time.
import ./calendar { Day }
import ./known { Known }
import ./pool { PersonId, Pool, Seat }

// `from` is the first day away. Someone with no day back is a leaver.
pub data Absence { from: Day, back_on: Day? = none } where is_in_order(from, back_on)

pub fn is_in_order(from: Day, back_on: Day?) -> Bool {
  if back_on is some(day) { from < day } else { true }
}

pub fn Absence.is_leaving(self) -> Bool { @back_on is none }

pub fn Absence.covers(self, day: Day) -> Bool {
  @from <= day and if @back_on is some(back_on) { day < back_on } else { true }
}

// Whether recording `new` in its place would undo a leaving, or lose the day back from separate
// leave that hadn't ended by `known_on`.
pub fn Absence.would_be_lost_to(self, new: Absence, known_on: Day) -> Bool {
  back_on = @back_on else return not new.is_leaving()
  shares_a_day = @covers(new.from) or new.covers(@from)
  back_on > known_on and not shares_a_day
}

// Someone who has asked or edited since their absence began isn't away, whatever its dates say.
pub fn Absence.keeps_away(self, known: Known, person: PersonId, seat: Seat) -> Bool {
  has_asked = seat.asked_on is some(day) and day >= @from
  @covers(known.today) and not has_asked and not known.has_edited_since(person, @from)
}

pub fn who_is_away(absences: Map<PersonId, Absence>, pool: Pool, known: Known) -> Set<PersonId> {
  claim every person: PersonId {
    result.has(person)
      == (absences.get(person) is some(absence)
        and pool.seats.get(person) is some(seat)
        and absence.keeps_away(known, person, seat))
  }

  Set.of(absences.filter_map((person, absence) => {
    if absence.keeps_away(known, person, try pool.seats.get(person)) { copy person } else { none }
  }))
}

pub data Version { known_on: Day, absence: Absence? }
pub data Record { versions: List<Version> = [] }  // earliest first

// Records an absence, or none, in place of whatever was recorded from a day on.
pub fn Record.set(edit self, known_on: Day, absence: Absence?) {
  claim @current() == absence
  claim every day: Day {
    @as_known_on(day) == if day < known_on { (old self).as_known_on(day) } else { absence }
  }

  @versions.retain(version => version.known_on < known_on)
  if @current() != absence { @versions.push(Version { known_on, absence }) }
}

pub fn Record.as_known_on(self, day: Int) -> Absence? {
  (try @versions.last_where(version => version.known_on <= day)).absence
}

pub fn Record.current(self) -> Absence? { (try @versions.last()).absence }

// The previous day's record counts too, since the service acts on that one at midnight.
pub fn Record.returns_on(self, day: Day) -> Bool {
  @as_known_on(day)?.back_on == some(day) or @as_known_on(day - 1)?.back_on == some(day)
}

pub fn Record.last_return_before(self, day: Day) -> Day? {
  days_back = @versions.filter_map(version => version.absence?.back_on)
  days_back.filter(back_on => back_on < day and @returns_on(back_on)).max()
}

test "a record remembers what was known on each day" {
  (leave, leaving) = (Absence { from: 5, back_on: 50 }, Absence { from: 5 })
  var record = Record {}
  record.set(10, leave)
  record.set(40, leave)
  record.set(30, none)
  record.set(20, leaving)
  record.set(25, leaving)
  record.set(35, none)
  expect [9, 19, 20, 34, 35].map(day => record.as_known_on(day))
    == [none, some(leave), some(leaving), some(leaving), none]
  expect record.versions.size == 3 and record.current() is none
}
