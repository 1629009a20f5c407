// The stored data, and the queries on it.
part state_rules, state_specs

import error
import time { Date }
import server/saved_state { Tx }
import server/store
import ./absence { Absence, Record, who_is_away }
import ./access
import ./activity { Activity }
import ./calendar { Day, date_of, day_at }
import ./contract { Contract, Period }
import ./event { Event }
import ./known { Edit, Known }
import ./library { Library }
import ./policy { Policy }
import ./pool { Maintainers, PersonId, Pool }
import ./replay { History, Person }

pub data Entry { day: Day, event: Event }

pub data Key { hash: Text }
pub data KeyIndexes { hash: store.Index<Text> }

pub KeyIndexes is store.Indexes<Text, Key> {
  fn add_keys(edit self, _person: Text, key: Key) { @hash.add_unique(key.hash) }
}

pub type State {
  pub contract: Contract? = none,
  pub policy: Policy = Policy { reclaim: :nobody },
  pub pool: Pool = Pool(),
  pub activity: Activity = Activity(),
  pub libraries: store.Table<Text, Library> = store.Table(),                     // by name
  pub keys: store.Table<Text, Key, store.InMemory, KeyIndexes> = store.Table(),  // by person
  pub feed: store.Table<Int, Entry> = store.Table(),                             // numbered from 1
  pub absences: store.Table<PersonId, Record> = store.Table(),
  pub returns_through: Day? = none,  // the last day whose returns from leave have been seen to
}

pub State is store.Tables

pub const database = saved_state.Database<State>.new()

pub fn State.periods(self) -> List<Period> { @contract?.periods() else [] }

pub fn State.period_on(self, day: Day) -> Period? {
  claim if result is some(period) {
    covers(@contract, date_of(day))
      and if period.reduces_on(day) { allows_reduction(@contract, date_of(day)) }
  }

  @periods().first_where(it => it.covers(day))
}

// Returns each library's current maintainers. A row has all of its history, so it's read in place.
pub fn State.maintainers(self) -> List<Maintainers> {
  claim result.size == @libraries.entries().size
  claim every i, row in @libraries.entries() { identical(result[i], row.1.maintainers()) }

  @libraries.all().keys().map(name => {
    @libraries.read(name, library => library.maintainers()) else panic("its name was just listed")
  })
}

// Returns the absence that a person has on record, without copying their earlier ones.
pub fn State.absence_of(self, person: PersonId) -> Absence? {
  claim result == @stored_absence(person)

  try @absences.read(person, record => record.current())
}

pub fn State.current_absences(self) -> Map<PersonId, Absence> {
  claim every person: PersonId { result.get(person) == @stored_absence(person) }

  var current = Map<PersonId, Absence>()
  for person in @absences.all().keys() {
    if @absence_of(person) is some(absence) { current[person] = absence }
  }

  current
}

// This reads only the latest edit of those who have an absence on record.
pub fn State.away(self, today: Day) -> Set<PersonId> {
  absences = @current_absences()
  who_is_away(absences, @pool, @activity.known_today(absences.keys(), today, 1))
}

// Returns whose key has this hash. A leaver's key is nobody's from their first day away.
pub fn State.key_holder(self, hash: Str, today: Day) -> PersonId? {
  (id, _) = try @keys.find(it => it.hash, hash)
  person = PersonId(id)
  has_left = @absence_of(person) is some(absence) and absence.is_leaving() and absence.covers(today)
  if has_left { none } else { person }
}

pub fn State.known(self, today: Day) -> Known {
  @activity.known_today(@pool.seats.keys(), today, @policy.daily_edit_days)
}

// Returns all that a replay goes by.
pub fn State.history(self) -> History {
  claim identical(result.libraries, @libraries.entries().map(row => row.1))
  claim result.periods == @periods()
  claim result.loads == @activity.loads_in_order()
  claim every id: PersonId { result.absences.get(id) == @absences.row(id) }
  claim every person in result.people {
    every news in person.news { @activity.has(person.id, news) }
  }

  History {
    people: @pool.seats.map((id, seat) => Person(id, seat.since, @activity.edits_by(id))),
    libraries: @libraries.all().values(),
    periods: @periods(),
    loads: @activity.loads_in_order(),
    absences: @absences.all().to_map(),
  }
}

// This stops at the first such notice, and little comes before that but each person's joining.
pub fn State.gave_notice_before(self, day: Day) -> Bool {
  claim result
    == any (_, entry) in @feed.entries() { entry.event is :notice_given(_, _) and entry.day < day }

  for row in @feed.all() {
    if row.read(entry => entry.event is :notice_given(_, _) and entry.day < day) { return true }
  }

  false
}
