// The changes that the live service makes to its data. Each one publishes what it decides.
import ./absence { Absence, Record }
import ./activity { Activity, Report }
import ./calendar { Day }
import ./contract { Contract, Period }
import ./event { Event, event_for }
import ./known { Known }
import ./library { Library }
import ./policy { Policy }
import ./pool {
  Answer, HandBack, Maintainers, PersonId, Pool, Seat, drops_nothing, leaves_others_alone,
  only_gives, takes_nothing,
}
import ./review { Facts }
import ./state {
  Entry, Key, State, gives_full_notice, keeps_editors, reduces_in_time, only_the_absent_went,
  reuses_first, strands_no_library, waits_for_notice,
}

fn publish(edit state: State, today: Day, take event: Event) {
  state.feed.insert(state.feed.size() + 1, Entry { day: today, event })
}

// A contract that doesn't cover today says nothing of today's licenses, so they stay as they are.
pub fn set_contract(edit state: State, take contract: Contract, today: Day) {
  claim reduces_in_time(old state, state, today)

  (before, stored) = (state.pool.licenses(), state.period_on(today))
  state.contract = contract
  if state.period_on(today) is some(period) {
    if stored is some(replaced) and period.minimum != replaced.minimum {
      state.pool.set_minimum(period.minimum)
    }

    // Do what the midnight job would have, if it had had this contract.
    is_newly_due = period.reduces_on(today) and stored?.reduces_on(today) != some(true)
    if stored is none or is_newly_due { follow_period(edit state.pool, period, today) }
  }

  publish_licenses(edit state, today, before)
}

// A period that changes nothing isn't started, so that its minimum can still be corrected.
fn follow_period(edit pool: Pool, period: Period, today: Day) {
  if period.reduces_on(today) {
    pool.start_period(period.minimum, true)
  } else if period.minimum != pool.minimum {
    // The billing date was missed, so it's too late to give anything up.
    pool.start_period(period.minimum, false)
  }
}

fn publish_licenses(edit state: State, today: Day, before: Size) {
  change = state.pool.licenses() - before
  if change != 0 { publish(edit state, today, :licenses_changed(change)) }
}

// Loading a person again changes nothing, except that an earlier date corrects theirs.
pub fn add_person(edit state: State, person: PersonId, since: Day, today: Day) {
  claim takes_nothing((old state).pool, state.pool)

  if state.pool.seats.has(person) { return state.pool.backdate(person, since) }
  source = state.pool.add(person, since)
  publish(edit state, today, if since < today { :imported(person) } else { :added(person, source) })
}

// Returns who is due back today, or was on a day that the service was down for. The caller passes
// them to a review, since those days won't count again.
fn take_returns(edit state: State, today: Day) -> Set<PersonId> {
  claim every person: PersonId {
    if state.stored_absence(person)?.back_on == some(today) { result.has(person) }
  }

  claim every person in result { (old state).is_due_back(person, today) }

  last_done = replace(edit state.returns_through, today) else today
  Set.of(state.current_absences().filter_map((person, absence) => {
    back_on = try absence.back_on
    if back_on == today or last_done < back_on < today { copy person } else { none }
  }))
}

// Runs a review, in which those who are due back from leave return.
fn apply_policy(edit state: State, today: Day, arriving: [PersonId] = []) {
  claim every person: PersonId {
    if state.activity.is_valid() and (old state).hand_back_stands(person, today) {
      state.pool.seats.get(person) == (old state).pool.seats.get(person)
    }
  }

  returning = take_returns(edit state, today)
  run_review(edit state, today, returning, arriving)
}

// Those in `returning` come back from leave, whatever their records say now. The caller makes
// everyone in `arriving` an editor next, so their libraries need nobody else back.
fn run_review(edit state: State, today: Day, returning: Set<PersonId>, arriving: [PersonId] = []) {
  proved require every person: PersonId {
    if state.stored_absence(person)?.back_on == some(today) { returning.has(person) }
  }

  claim keeps_editors(old state, state)
  claim state.has_licenses_waiting(today)
  claim every person in returning { state.pool.is_editor(person) }
  claim every (_, library) in state.libraries.entries() {
    if library.versions.last() is some(latest) {
      state.pool.serves(latest.maintainers) or arriving.any(it => latest.maintainers.has(it))
    }
  }

  claim if state.activity.is_valid() {
    every (_, library) in state.libraries.entries() {
      if library.versions.last() is some(latest) {
        state.looks_after(latest.maintainers, today)
          or arriving.any(it => latest.maintainers.has(it))
      }
    }
  }

  claim gives_full_notice(old state, state, today)
  claim waits_for_notice(old state, state, today)
  claim drops_nothing((old state).pool, state.pool)
  claim state.pool.licenses() == (old state).pool.licenses() or state.pool.free() == 0
  claim if state.activity.is_valid() {
    only_the_absent_went(old state, state, state.activity.through(), today)
  }

  claim every person: PersonId {
    if state.activity.is_valid()
        and (old state).hand_back_stands(person, today)
        and not returning.has(person) {
      state.pool.seats.get(person) == (old state).pool.seats.get(person)
    }
  }

  (known, libraries, periods) = (state.known(today), state.maintainers(), state.periods())
  absences = state.current_absences()
  facts = Facts { policy: state.policy, known, libraries, periods, arriving, absences, returning }
  proof sees_who_is_away(state, facts, today)
  prove every person: PersonId {
    if state.activity.is_valid()
        and (old state).hand_back_stands(person, today)
        and not returning.has(person) {
      review.hand_back_stands(state.pool, person, facts)
    }
  }

  for event in review.review(edit state.pool, facts) { publish(edit state, today, event) }
  proof sees_who_is_away(state, facts, today)
  proof spared_the_active(old state, state, known, today)
}

// Whoever has no edit since their notice in what a review is told has none stored either.
proof fn spared_the_active(before: State, after: State, known: Known, today: Day) {
  require known.today == today
  require if known.through is some(day) {
    after.activity.through() is some(loaded) and day <= loaded
  }

  require if after.activity.is_valid() {
    every person, _ in before.pool.seats { after.activity.is_up_to_date(known, person) }
  }

  require every person, seat in before.pool.seats {
    if seat.is_editor() and not after.pool.is_editor(person) {
      review.was_warned_and_stayed_away(seat, person, known)
    }
  }

  claim if after.activity.is_valid() {
    only_the_absent_went(before, after, after.activity.through(), today)
  }
}

// A review is told enough of the stored rows to know who is away.
proof fn sees_who_is_away(state: State, facts: Facts, today: Day) {
  require facts.known.today == today, state.activity.has_all_of(facts.known)
  require every person: PersonId { facts.absences.get(person) == state.stored_absence(person) }
  require if state.activity.is_valid() {
    every person, _ in state.pool.seats { state.activity.is_up_to_date(facts.known, person) }
  }

  claim if state.activity.is_valid() {
    every person, _ in state.pool.seats {
      facts.is_here(person, state.pool) == not state.is_away(person, today)
    }
  }
}

pub fn set_policy(edit state: State, policy: Policy, today: Day) {
  claim state.policy == policy and state.has_policy_applied(today)

  state.policy = policy
  apply_policy(edit state, today)
}

pub fn set_library(edit state: State, name: Str, since: Day, maintainers: Maintainers, today: Day) {
  claim if fails { identical(state, old state) }
  claim if succeeds { state.has_policy_applied(today) }
  claim if maintainers.all(it => (old state).pool.seats.has(it)) {
    strands_no_library(old state, state)
  }

  // Backdating to before the stored library's latest handover doesn't change today's maintainers.
  claim if (old state).libraries.row(name)?.versions.last() is some(latest)
      and since < latest.since {
    state.libraries.row(name)?.versions.last()?.maintainers == some(latest.maintainers)
  }

  var library = state.libraries.get(name) else Library {}
  library.set(since, maintainers)
  spec current = library.maintainers()
  prove every it in current { maintainers.has(it) }
  state.libraries.put(name, library)
  apply_policy(edit state, today)

  // The review saw to this library, and took no editor from the others.
  prove state.pool.serves(current)
  prove every it in current {
    state.pool.seats.has(it) or not (old state).pool.seats.has(it)
  }

  prove if maintainers.all(it => (old state).pool.seats.has(it)) {
    current.is_empty() or state.pool.has_editor(current)
  }

  prove every (_, other) in state.libraries.entries() {
    if other.versions.last() is some(latest) and (old state).pool.has_editor(latest.maintainers) {
      state.pool.has_editor(latest.maintainers)
    }
  }
}

pub data OtherAbsence {}

// Records a person's absence, or with none, cancels it. Fails if that would erase another.
pub fn set_absence(
  edit state: State,
  person: PersonId,
  absence: Absence?,
  known_on: Day,
  today: Day,
) {
  claim if succeeds { state.stored_absence(person) == absence } else { identical(state, old state) }

  // Cancelling always works, and so does recording an absence for someone who has none.
  claim if absence is none or (old state).stored_absence(person) is none { succeeds }

  // What was on record before `known_on` stays as it was, and so do other people's records.
  claim state.absences.differs_only_at((old state).absences, person)
  claim if succeeds {
    every day: Day {
      state.absences.row(person)?.as_known_on(day)
        == if day < known_on { (old state).absences.row(person)?.as_known_on(day) } else { absence }
    }
  }

  claim if succeeds { state.has_policy_applied(today) }

  // Replacing a record on its day back doesn't undo the return.
  claim if succeeds and (old state).stored_absence(person)?.back_on == some(today) {
    state.pool.is_editor(person)
  }

  if state.absence_of(person) is some(standing) and absence is some(new) {
    if standing.would_be_lost_to(new, known_on) { fail OtherAbsence {} }
  }

  // Up to now, the old record decides, so a return that's still to be made isn't lost. The new one
  // brings a return only if that's today, and none for a `back_on` that has passed.
  var returning = take_returns(edit state, today)
  if absence?.back_on == some(today) { returning.add(person) }
  var record = state.absences.get(person) else Record {}
  record.set(known_on, absence)
  state.absences.put(person, record)
  run_review(edit state, today, returning)
}

pub fn ask(edit state: State, person: PersonId, today: Day) -> Answer {
  claim state.pool.seats.get(person)?.access is some(:editor)
  claim state.pool.seats.get(person)?.asked_on == some(today)
  claim only_gives((old state).pool, state.pool)
  claim leaves_others_alone((old state).pool, state.pool, person)

  answer = state.pool.grant_request(person, today)
  if event_for(person, answer) is some(event) { publish(edit state, today, event) }
  answer
}

pub fn hand_back(edit state: State, person: PersonId, today: Day) -> HandBack {
  claim (result is :already_viewer) == not (old state).pool.is_editor(person)

  // An editor is refused only if one of the stored libraries has no other.
  claim (result is :only_editor) == any (_, library) in state.libraries.entries() {
    library.versions.last() is some(latest)
      and (old state).pool.is_only_editor(person, latest.maintainers)
  }

  // Nothing changes but their access, so it isn't a request, and their license is still paid for.
  claim if result is :handed_back {
    state.pool.seats.get(person)
        == Seat { ..(old state).pool.seats[person], access: :handed_back(today) }
      and state.pool.free() == (old state).pool.free() + 1
  } else {
    identical(state, old state)
  }

  claim leaves_others_alone((old state).pool, state.pool, person)
  claim state.pool.licenses() == (old state).pool.licenses()
  claim keeps_editors(old state, state)

  answer = state.pool.hand_back(person, state.maintainers(), today)
  if answer is :handed_back { publish(edit state, today, :handed_back(person)) }
  answer
}

// A person has one key, so a new one ends the one before.
pub fn set_key(edit state: State, person: PersonId, hash: Str) {
  state.keys.put(person, Key { hash })
}

pub fn revoke_key(edit state: State, person: PersonId) { state.keys.remove(person) }

// Stores a load's edits, which are listed by person, takes all activity up to `through` as
// complete, and applies the policy.
pub fn load_activity(
  edit state: State,
  load: [(PersonId, List<Report>)],
  through: Day,
  today: Day,
) {
  record_edits(edit state, load, today)
  state.activity.complete_through(through, today)
  edited_today = load.filter_map(((person, reports)) => {
    if reports.any(report => report.day == today) { copy person } else { none }
  })

  review_load(edit state, edited_today, today)
}

fn record_edits(edit state: State, load: [(PersonId, List<Report>)], today: Day) {
  spec is_past_first_notice = any (_, entry) in (old state).feed.entries() {
    entry.event is :notice_given(_, _) and entry.day < today
  }

  spec is_undated = every (_, reports) in load {
    every it in reports { it.known_on is none }
  }

  // Everyone's reports are recorded in turn, with history only up to the day of the first notice.
  claim Activity.record.calls.size == load.size
  claim before Activity.record(_, whose, recorded, day, as_history) {
    load.get(Activity.record.calls.size) is some(next)
      and whose == next.0
      and recorded == next.1
      and day == today
      and as_history == not is_past_first_notice
  }

  claim if (old state).activity.is_valid() { state.activity.is_valid() }

  // After the day of the first notice, only a `known_on` can change what was known before today.
  claim if (old state).activity.is_valid() and is_past_first_notice and is_undated {
    state.activity.knew_the_same((old state).activity, today)
  }

  takes_history = not state.gave_notice_before(today)
  for (person, reports) in load {
    spec earlier = state.activity
    state.activity.record(person, reports, today, takes_history)

    proof activity.past_carries_over((old state).activity, earlier, state.activity, today)
  }
}

// A review doesn't see today's edits until tomorrow, so those who made them count as having asked,
// unless they've handed back today. Editors ask first, so as not to be downgraded, and viewers
// last, to reuse what the review frees.
fn review_load(edit state: State, edited_today: [PersonId], today: Day) {
  claim every person in edited_today {
    state.pool.seats.get(person)?.access is some(:editor)
      or (old state).pool.has_handed_back_since(person, today)
  }

  claim drops_nothing((old state).pool, state.pool)
  claim state.pool.licenses() == (old state).pool.licenses() or state.pool.free() == 0
  claim keeps_editors(old state, state)
  claim state.has_policy_applied(today)
  claim gives_full_notice(old state, state, today)
  claim waits_for_notice(old state, state, today)
  claim if state.activity.is_valid() {
    only_the_absent_went(old state, state, state.activity.through(), today)
  }

  // No edit from the day of handing back, or earlier, undoes it.
  claim every person: PersonId {
    if state.activity.is_valid()
        and (old state).hand_back_stands(person, today)
        and (not edited_today.has(person)
          or (old state).pool.has_handed_back_since(person, today)) {
      state.pool.seats.get(person) == (old state).pool.seats.get(person)
    }
  }

  asking = edited_today.filter(it => not state.pool.has_handed_back_since(it, today))
  for person in asking {
    invariant only_gives((old state).pool, state.pool)
    invariant state.pool.licenses() == (old state).pool.licenses()
    invariant every it: PersonId {
      if (old state).hand_back_stands(it, today) {
        state.hand_back_stands(it, today)
          and state.pool.seats.get(it) == (old state).pool.seats.get(it)
      }
    }

    if state.pool.is_editor(person) { _ = ask(edit state, person, today) }
  }

  apply_policy(edit state, today, arriving: asking)
  spec reviewed = state.pool
  spec at_review = state
  for at, person in asking {
    invariant only_gives(reviewed, state.pool)
    invariant every it in asking[..at] { state.pool.seats.get(it)?.access is some(:editor) }
    invariant every it in asking[..at] { state.pool.seats.get(it)?.asked_on == some(today) }
    invariant every it: PersonId {
      asking.has(it) or state.pool.seats.get(it) == reviewed.seats.get(it)
    }

    _ = ask(edit state, person, today)
  }

  // Whoever asked isn't away, and nothing has changed for anyone else.
  prove every it: PersonId {
    state.is_away(it, today) == (at_review.is_away(it, today) and not asking.has(it))
  }

  prove every (_, library) in state.libraries.entries() {
    if state.activity.is_valid() and library.versions.last() is some(latest) {
      state.looks_after(latest.maintainers, today)
    }
  }

  prove every (_, library) in state.libraries.entries() {
    if library.versions.last() is some(latest) { state.pool.serves(latest.maintainers) }
  } by {
    if library.versions.last() is some(latest) {
      pool.stays_served(reviewed, state.pool, latest.maintainers)
      prove if asking.any(it => latest.maintainers.has(it)) {
        state.pool.has_editor(latest.maintainers)
      }
    }
  }
}

// Runs at midnight, or as soon after as the service is up.
pub fn start_day(edit state: State, today: Day) {
  claim keeps_editors(old state, state)
  claim state.has_policy_applied(today)
  claim reduces_in_time(old state, state, today)
  claim reuses_first(old state, state)

  before = state.pool.licenses()
  if state.period_on(today) is some(period) { follow_period(edit state.pool, period, today) }
  publish_licenses(edit state, today, before)
  apply_policy(edit state, today)
}
