// The rules that every change to the stored data has to pass.
part of state

const max_people = 5_000
const max_libraries = 500

pub State is saved_state.Stored {
  keeps_jobs = true

  fn check_caller(self, user: saved_state.AppUser, now: Moment) {
    hash = user.key_hash else return
    if @key_holder(hash, day_at(now)) is none { fail error.new(401, code: "key_revoked") }
  }

  fn rules(before: State, after: State, edit tx: Tx) {
    today = day_at(tx.now)
    tx.guard_rule("the contract is sound", after.contract?.fault() is none)

    kept_feed =
      tx.keeps_rule("the feed only grows", after.feed.all_old_rows(before.feed, _ => false))
    proved require kept_feed

    kept_editors =
      tx.keeps_rule("no downgrade takes a library's last editor", keeps_editors(before, after))
    proved require kept_editors

    kept_libraries =
      tx.keeps_rule("no library is left without an editor", strands_no_library(before, after))
    proved require kept_libraries

    kept_length = tx.keeps_rule(
      "a notice is as long as the policy says",
      gives_full_notice(before, after, today),
    )
    proved require kept_length

    is_own_choice = is_hand_back_by(tx.user_id, before, after, today)
    kept_notice = tx.keeps_rule(
      "a downgrade waits for its notice to run out",
      is_own_choice or waits_for_notice(before, after, today),
    )
    proved require kept_notice

    kept_reuse =
      tx.keeps_rule("a license is bought only if none is free", reuses_first(before, after))
    proved require kept_reuse

    kept_terms = tx.keeps_rule(
      "licenses are given up only as the contract allows",
      reduces_in_time(before, after, today),
    )
    proved require kept_terms

    kept_absences =
      tx.keeps_rule("one absence doesn't erase another", erases_no_absence(before, after, today))
    proved require kept_absences

    stayed_away = is_own_choice or spares_the_active(before, after, today)
    tx.guard_rule("only someone who stayed away is downgraded", stayed_away)
    if not tx.skips_proof {
      proved require if before.activity.is_valid() { after.activity.is_valid() and stayed_away }
    }

    tx.guard_rule(
      "the team has a limited size",
      after.pool.seats.size <= max_people and after.libraries.size() <= max_libraries,
      message: "There can be at most 5,000 people and 500 libraries.",
    )
  }
}

// The rules below read the stored rows for themselves, and not through `maintainers`, `known` or
// `periods`. A review goes by those, so a slip in one would fool both the review and its rule.

pub fn keeps_editors(before: State, after: State) -> Bool {
  after.libraries.all().keys().all(name => {
    kept = after.libraries.read(name, library => {
      latest = library.versions.last() else return true
      after.pool.has_editor(latest.maintainers) or not before.pool.has_editor(latest.maintainers)
    })

    kept != some(false)
  })
}

// A library that's already stored without an editor holds up no change while it waits for a review.
pub fn strands_no_library(before: State, after: State) -> Bool {
  after.libraries.all().keys().all(name => not after.is_stranded(name) or before.is_stranded(name))
}

// The library has maintainers, and none of them is an editor.
fn State.is_stranded(self, name: Str) -> Bool {
  found = @libraries.read(name, library => {
    latest = library.versions.last() else return false
    not latest.maintainers.is_empty() and not @pool.has_editor(latest.maintainers)
  })

  found == some(true)
}

// Unless it's cancelled, a leaver stays one, and leave that's still to end gives way only to other
// dates for the same absence.
fn erases_no_absence(before: State, after: State, today: Day) -> Bool {
  after.absences.all_changes(before.absences, (_, old_row, new_row) => {
    was = old_row?.versions.last()?.absence else return true
    now = new_row?.versions.last()?.absence else return true
    back_on = was.back_on else return now.back_on is none
    first_shared = max(was.from, now.from)
    back_on <= today or (was.covers(first_shared) and now.covers(first_shared))
  })
}

pub fn reuses_first(before: State, after: State) -> Bool {
  after.pool.licenses() <= max(before.pool.licenses(), after.pool.minimum) or after.pool.free() == 0
}

pub fn gives_full_notice(before: State, after: State, today: Day) -> Bool {
  after.pool.seats.all((person, seat) => {
    :on_notice(notice) = seat.access else return true
    before.pool.seats.get(person)?.access == some(seat.access)
      or (notice.given == today and notice.due >= today + after.policy.notice_days)
  })
}

// The caller has handed back their own license today, and nobody else's seat has changed.
fn is_hand_back_by(caller_id: Str, before: State, after: State, today: Day) -> Bool {
  caller = access.person_signed_in_as(caller_id) else return false
  after.pool.seats.get(caller)?.access == some(:handed_back(today))
    and before.pool.seats.all((person, seat) => {
      person == caller or after.pool.seats.get(person) == some(seat)
    })
}

pub fn waits_for_notice(before: State, after: State, today: Day) -> Bool {
  before.pool.seats.all((person, seat) => match seat.access {
    :editor => after.pool.is_editor(person)
    :on_notice(notice) => after.pool.is_editor(person) or notice.due <= today
    :viewer(_) | :handed_back(_) => true
  })
}

// All of the notice's days have been loaded, and none of their edits is the person's.
fn spares_the_active(before: State, after: State, today: Day) -> Bool {
  claim if only_the_absent_went(before, after, after.activity.through(), today) { result }

  before.pool.seats.all((person, seat) => {
    :on_notice(notice) = seat.access else return true
    if after.pool.is_editor(person) { return true }
    through = after.activity.through() else return false
    through >= notice.due - 1
      and after.activity.edits_from(person, notice.given).all(it => it.known_on > today)
  })
}

// Unless today is a billing date that allows it, only a corrected minimum lowers what's paid for.
pub fn reduces_in_time(before: State, after: State, today: Day) -> Bool {
  date = date_of(today)
  if allows_reduction(after.contract, date) { return true }
  is_correction = before.contract != after.contract
    and covers(before.contract, date)
    and covers(after.contract, date)
  after.pool.held >= before.pool.held
    and (is_correction or after.pool.licenses() >= before.pool.licenses())
}

fn allows_reduction(stored: Contract?, date: Date) -> Bool {
  contract = stored else return false
  terms = contract.terms.last_where(it => it.from <= date) else return false
  contract.billing_dates.has(date) and (terms.from == date or not terms.reduces_only_at_renewal)
}

fn covers(stored: Contract?, date: Date) -> Bool {
  contract = stored else return false
  contract.billing_dates.any(it => it <= date) and contract.billing_dates.any(it => it > date)
}
