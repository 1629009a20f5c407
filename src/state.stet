// The stored data, and the rules that every change to it has to pass.
import error
import time { Date }
import server/saved_state { Tx }
import server/store
import ./absence { Absence, Record, who_is_away }
import ./access
import ./activity { Activity }
import ./calendar { Day, date_of, day_at }
import ./contract { Contract, Period }
import ./event { Event }
import ./known { Edit, Known }
import ./library { Library }
import ./policy { Policy }
import ./pool { Maintainers, PersonId, Pool }

pub data Entry { day: Day, event: Event }

pub data Key { hash: Text }
pub data KeyIndexes { hash: store.Index<Text> }

pub KeyIndexes is store.Indexes<Text, Key> {
  fn add_keys(edit self, _person: Text, key: Key) { @hash.add_unique(key.hash) }
}

pub type State {
  pub contract: Contract? = none,
  pub policy: Policy = Policy { reclaim: :nobody },
  pub pool: Pool = Pool(),
  pub activity: Activity = Activity(),
  pub libraries: store.Table<Text, Library> = store.Table(),                     // by name
  pub keys: store.Table<Text, Key, store.InMemory, KeyIndexes> = store.Table(),  // by person
  pub feed: store.Table<Int, Entry> = store.Table(),                             // numbered from 1
  pub absences: store.Table<PersonId, Record> = store.Table(),
  pub returns_through: Day? = none,  // the last day whose returns from leave have been seen to
}

pub State is store.Tables

pub const database = saved_state.Database<State>.new()

const max_people = 5_000
const max_libraries = 500

pub fn State.periods(self) -> List<Period> { @contract?.periods() else [] }

pub fn State.period_on(self, day: Day) -> Period? {
  claim if result is some(period) {
    covers(@contract, date_of(day))
      and if period.reduces_on(day) { allows_reduction(@contract, date_of(day)) }
  }

  @periods().first_where(it => it.covers(day))
}

// Returns each library's current maintainers. A row has all of its history, so it's read in place.
pub fn State.maintainers(self) -> List<Maintainers> {
  claim result.size == @libraries.entries().size
  claim every i, row in @libraries.entries() { identical(result[i], row.1.maintainers()) }

  @libraries.all().keys().map(name => {
    @libraries.read(name, library => library.maintainers()) else panic("its name was just listed")
  })
}

// Returns the absence that a person has on record, without copying their earlier ones.
pub fn State.absence_of(self, person: PersonId) -> Absence? {
  claim result == @stored_absence(person)

  try @absences.read(person, record => record.current())
}

pub fn State.current_absences(self) -> Map<PersonId, Absence> {
  claim every person: PersonId { result.get(person) == @stored_absence(person) }

  var current = Map<PersonId, Absence>()
  for person in @absences.all().keys() {
    if @absence_of(person) is some(absence) { current[person] = absence }
  }

  current
}

// This reads only the latest edit of those who have an absence on record.
pub fn State.away(self, today: Day) -> Set<PersonId> {
  absences = @current_absences()
  who_is_away(absences, @pool, @activity.known_today(absences.keys(), today, 1))
}

// Returns whose key has this hash. A leaver's key is nobody's from their first day away.
pub fn State.key_holder(self, hash: Str, today: Day) -> PersonId? {
  (id, _) = try @keys.find(it => it.hash, hash)
  person = PersonId(id)
  has_left = @absence_of(person) is some(absence) and absence.is_leaving() and absence.covers(today)
  if has_left { none } else { person }
}

pub fn State.known(self, today: Day) -> Known {
  @activity.known_today(@pool.seats.keys(), today, @policy.daily_edit_days)
}

// This stops at the first such notice, and little comes before that but each person's joining.
pub fn State.gave_notice_before(self, day: Day) -> Bool {
  claim result
    == any (_, entry) in @feed.entries() { entry.event is :notice_given(_, _) and entry.day < day }

  for row in @feed.all() {
    if row.read(entry => entry.event is :notice_given(_, _) and entry.day < day) { return true }
  }

  false
}

pub State is saved_state.Stored {
  keeps_jobs = true

  fn check_caller(self, user: saved_state.AppUser, now: Moment) {
    hash = user.key_hash else return
    if @key_holder(hash, day_at(now)) is none { fail error.new(401, code: "key_revoked") }
  }

  fn rules(before: State, after: State, edit tx: Tx) {
    today = day_at(tx.now)
    tx.guard_rule("the contract is sound", after.contract?.fault() is none)

    kept_feed =
      tx.keeps_rule("the feed only grows", after.feed.all_old_rows(before.feed, _ => false))
    proved require kept_feed

    kept_editors =
      tx.keeps_rule("no downgrade takes a library's last editor", keeps_editors(before, after))
    proved require kept_editors

    kept_libraries =
      tx.keeps_rule("no library is left without an editor", strands_no_library(before, after))
    proved require kept_libraries

    kept_length = tx.keeps_rule(
      "a notice is as long as the policy says",
      gives_full_notice(before, after, today),
    )
    proved require kept_length

    is_own_choice = is_hand_back_by(tx.user_id, before, after, today)
    kept_notice = tx.keeps_rule(
      "a downgrade waits for its notice to run out",
      is_own_choice or waits_for_notice(before, after, today),
    )
    proved require kept_notice

    kept_reuse =
      tx.keeps_rule("a license is bought only if none is free", reuses_first(before, after))
    proved require kept_reuse

    kept_terms = tx.keeps_rule(
      "licenses are given up only as the contract allows",
      reduces_in_time(before, after, today),
    )
    proved require kept_terms

    kept_absences =
      tx.keeps_rule("one absence doesn't erase another", erases_no_absence(before, after, today))
    proved require kept_absences

    stayed_away = is_own_choice or spares_the_active(before, after, today)
    tx.guard_rule("only someone who stayed away is downgraded", stayed_away)
    if not tx.skips_proof {
      proved require if before.activity.is_valid() { after.activity.is_valid() and stayed_away }
    }

    tx.guard_rule(
      "the team has a limited size",
      after.pool.seats.size <= max_people and after.libraries.size() <= max_libraries,
      message: "There can be at most 5,000 people and 500 libraries.",
    )
  }
}

pub proof fn new_activity_is_valid() { claim State {}.activity.is_valid() }

// The rules below read the stored rows for themselves, and not through `maintainers`, `known` or
// `periods`. A review goes by those, so a slip in one would fool both the review and its rule.

pub fn keeps_editors(before: State, after: State) -> Bool {
  after.libraries.all().keys().all(name => {
    kept = after.libraries.read(name, library => {
      latest = library.versions.last() else return true
      after.pool.has_editor(latest.maintainers) or not before.pool.has_editor(latest.maintainers)
    })

    kept != some(false)
  })
}

// A library that's already stored without an editor holds up no change while it waits for a review.
pub fn strands_no_library(before: State, after: State) -> Bool {
  after.libraries.all().keys().all(name => not after.is_stranded(name) or before.is_stranded(name))
}

// The library has maintainers, and none of them is an editor.
fn State.is_stranded(self, name: Str) -> Bool {
  found = @libraries.read(name, library => {
    latest = library.versions.last() else return false
    not latest.maintainers.is_empty() and not @pool.has_editor(latest.maintainers)
  })

  found == some(true)
}

// Each library has an editor, if any of its maintainers has been added.
pub spec fn State.serves_libraries(self) -> Bool {
  every (_, library) in @libraries.entries() {
    if library.versions.last() is some(latest) { @pool.serves(latest.maintainers) }
  }
}

// This reads the stored rows, and not what a review is told of them.
pub spec fn State.is_away(self, person: PersonId, today: Day) -> Bool {
  @stored_absence(person) is some(absence)
    and absence.from <= today
    and (if absence.back_on is some(back_on) { today < back_on })
    and (if @pool.seats.get(person)?.asked_on is some(day) { day < absence.from })
    and every stored: Edit {
      if @activity.has(person, stored) { stored.day < absence.from or stored.known_on > today }
    }
}

// If the library has a maintainer who isn't away, it has an editor who isn't.
pub spec fn State.looks_after(self, library: Maintainers, today: Day) -> Bool {
  (every person in library { not @pool.seats.has(person) or @is_away(person, today) })
    or any person in library { @pool.is_editor(person) and not @is_away(person, today) }
}

pub spec fn State.looks_after_libraries(self, today: Day) -> Bool {
  every (_, library) in @libraries.entries() {
    if library.versions.last() is some(latest) { @looks_after(latest.maintainers, today) }
  }
}

// Everyone whose record has them back today holds a license.
pub spec fn State.has_licenses_waiting(self, today: Day) -> Bool {
  every person: PersonId {
    if @stored_absence(person)?.back_on == some(today) { @pool.is_editor(person) }
  }
}

// Their day back is today, or one that the service was down for.
pub spec fn State.is_due_back(self, person: PersonId, today: Day) -> Bool {
  @stored_absence(person)?.back_on is some(back_on)
    and (back_on == today or (@returns_through else today) < back_on < today)
}

// They handed back, and no stored edit of theirs is from a later day. They aren't due back from
// leave, and each of their libraries has an editor who isn't away.
pub spec fn State.hand_back_stands(self, person: PersonId, today: Day) -> Bool {
  @pool.seats.get(person)?.access is some(:handed_back(day))
    and (every stored: Edit {
      if @activity.has(person, stored) { stored.day <= day }
    })
    and not @is_due_back(person, today)
    and every (_, library) in @libraries.entries() {
      if library.versions.last() is some(latest) and latest.maintainers.has(person) {
        any other in latest.maintainers { @pool.is_editor(other) and not @is_away(other, today) }
      }
    }
}

pub spec fn State.stored_absence(self, person: PersonId) -> Absence? {
  @absences.row(person)?.versions.last()?.absence
}

// Unless it's cancelled, a leaver stays one, and leave that's still to end gives way only to other
// dates for the same absence.
fn erases_no_absence(before: State, after: State, today: Day) -> Bool {
  after.absences.all_changes(before.absences, (_, old_row, new_row) => {
    was = old_row?.versions.last()?.absence else return true
    now = new_row?.versions.last()?.absence else return true
    back_on = was.back_on else return now.back_on is none
    first_shared = max(was.from, now.from)
    back_on <= today or (was.covers(first_shared) and now.covers(first_shared))
  })
}

pub fn reuses_first(before: State, after: State) -> Bool {
  after.pool.licenses() <= max(before.pool.licenses(), after.pool.minimum) or after.pool.free() == 0
}

pub fn gives_full_notice(before: State, after: State, today: Day) -> Bool {
  after.pool.seats.all((person, seat) => {
    :on_notice(notice) = seat.access else return true
    before.pool.seats.get(person)?.access == some(seat.access)
      or (notice.given == today and notice.due >= today + after.policy.notice_days)
  })
}

// The caller has handed back their own license today, and nobody else's seat has changed.
fn is_hand_back_by(caller_id: Str, before: State, after: State, today: Day) -> Bool {
  caller = access.person_signed_in_as(caller_id) else return false
  after.pool.seats.get(caller)?.access == some(:handed_back(today))
    and before.pool.seats.all((person, seat) => {
      person == caller or after.pool.seats.get(person) == some(seat)
    })
}

pub fn waits_for_notice(before: State, after: State, today: Day) -> Bool {
  before.pool.seats.all((person, seat) => match seat.access {
    :editor => after.pool.is_editor(person)
    :on_notice(notice) => after.pool.is_editor(person) or notice.due <= today
    :viewer(_) | :handed_back(_) => true
  })
}

// All of the notice's days have been loaded, and none of their edits is the person's.
fn spares_the_active(before: State, after: State, today: Day) -> Bool {
  claim if only_the_absent_went(before, after, after.activity.through(), today) { result }

  before.pool.seats.all((person, seat) => {
    :on_notice(notice) = seat.access else return true
    if after.pool.is_editor(person) { return true }
    through = after.activity.through() else return false
    through >= notice.due - 1
      and after.activity.edits_from(person, notice.given).all(it => it.known_on > today)
  })
}

// The same, for proofs, which can't assume that reading a table returns.
pub spec fn only_the_absent_went(before: State, after: State, through: Day?, today: Day) -> Bool {
  every person, seat in before.pool.seats {
    if seat.access is :on_notice(notice) and not after.pool.is_editor(person) {
      through is some(day) and day >= notice.due - 1 and every stored: Edit {
        if after.activity.has(person, stored) {
          stored.day < notice.given or stored.known_on > today
        }
      }
    }
  }
}

// Unless today is a billing date that allows it, only a corrected minimum lowers what's paid for.
pub fn reduces_in_time(before: State, after: State, today: Day) -> Bool {
  date = date_of(today)
  if allows_reduction(after.contract, date) { return true }
  is_correction = before.contract != after.contract
    and covers(before.contract, date)
    and covers(after.contract, date)
  after.pool.held >= before.pool.held
    and (is_correction or after.pool.licenses() >= before.pool.licenses())
}

fn allows_reduction(stored: Contract?, date: Date) -> Bool {
  contract = stored else return false
  terms = contract.terms.last_where(it => it.from <= date) else return false
  contract.billing_dates.has(date) and (terms.from == date or not terms.reduces_only_at_renewal)
}

fn covers(stored: Contract?, date: Date) -> Bool {
  contract = stored else return false
  contract.billing_dates.any(it => it <= date) and contract.billing_dates.any(it => it > date)
}
