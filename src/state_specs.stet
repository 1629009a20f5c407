// The terms in which claims speak of the stored data. They read the stored rows, and not what a
// review is told of them. None of this runs.
part of state

pub spec fn State.stored_absence(self, person: PersonId) -> Absence? {
  @absences.row(person)?.versions.last()?.absence
}

pub spec fn State.is_away(self, person: PersonId, today: Day) -> Bool {
  @stored_absence(person) is some(absence)
    and absence.from <= today
    and (if absence.back_on is some(back_on) { today < back_on })
    and (if @pool.seats.get(person)?.asked_on is some(day) { day < absence.from })
    and every stored: Edit {
      if @activity.has(person, stored) { stored.day < absence.from or stored.known_on > today }
    }
}

// Their day back is today, or one that the service was down for.
pub spec fn State.is_due_back(self, person: PersonId, today: Day) -> Bool {
  @stored_absence(person)?.back_on is some(back_on)
    and (back_on == today or (@returns_through else today) < back_on < today)
}

// Each library has an editor, if any of its maintainers has been added.
pub spec fn State.serves_libraries(self) -> Bool {
  every (_, library) in @libraries.entries() {
    if library.versions.last() is some(latest) { @pool.serves(latest.maintainers) }
  }
}

// If the library has a maintainer who isn't away, it has an editor who isn't.
pub spec fn State.looks_after(self, library: Maintainers, today: Day) -> Bool {
  (every person in library { not @pool.seats.has(person) or @is_away(person, today) })
    or any person in library { @pool.is_editor(person) and not @is_away(person, today) }
}

pub spec fn State.looks_after_libraries(self, today: Day) -> Bool {
  every (_, library) in @libraries.entries() {
    if library.versions.last() is some(latest) { @looks_after(latest.maintainers, today) }
  }
}

// Everyone whose record has them back today holds a license.
pub spec fn State.has_licenses_waiting(self, today: Day) -> Bool {
  every person: PersonId {
    if @stored_absence(person)?.back_on == some(today) { @pool.is_editor(person) }
  }
}

// What's true once the policy has been applied.
pub spec fn State.has_policy_applied(self, today: Day) -> Bool {
  @serves_libraries()
    and @has_licenses_waiting(today)
    and if @activity.is_valid() { @looks_after_libraries(today) }
}

// They handed back, and no stored edit of theirs is from a later day. They aren't due back from
// leave, and each of their libraries has an editor who isn't away.
pub spec fn State.hand_back_stands(self, person: PersonId, today: Day) -> Bool {
  @pool.seats.get(person)?.access is some(:handed_back(day))
    and (every stored: Edit {
      if @activity.has(person, stored) { stored.day <= day }
    })
    and not @is_due_back(person, today)
    and every (_, library) in @libraries.entries() {
      if library.versions.last() is some(latest) and latest.maintainers.has(person) {
        any other in latest.maintainers { @pool.is_editor(other) and not @is_away(other, today) }
      }
    }
}

// The rule `spares_the_active`, for proofs, which can't assume that reading a table returns.
pub spec fn only_the_absent_went(before: State, after: State, through: Day?, today: Day) -> Bool {
  every person, seat in before.pool.seats {
    if seat.access is :on_notice(notice) and not after.pool.is_editor(person) {
      through is some(day) and day >= notice.due - 1 and every stored: Edit {
        if after.activity.has(person, stored) {
          stored.day < notice.given or stored.known_on > today
        }
      }
    }
  }
}

pub proof fn new_activity_is_valid() { claim State {}.activity.is_valid() }
