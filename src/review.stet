// The review, which applies a policy to the pool on one day. The live service runs it every night
// and whenever its inputs change, and a replay runs it for each day of the past.
import ./absence { Absence, who_is_away }
import ./calendar { Day }
import ./contract { Period }
import ./event { Event, event_for }
import ./known { Known }
import ./policy { Policy }
import ./pool {
  Maintainers, Notice, PersonId, Pool, Seat, drops_nothing, keeps_people_and_requests, only_gives,
}

// Everything that a review may go by.
pub data Facts {
  policy: read Policy,
  known: read Known,
  libraries: [Maintainers],  // in order of name
  periods: [Period],
  arriving: [PersonId],                   // who is made an editor once this review is over
  absences: read Map<PersonId, Absence>,  // as they're on record today
  returning: read Set<PersonId>,          // who comes back from leave today
}

pub fn review(edit pool: Pool, facts: Facts) -> List<Event> {
  claim every library in facts.libraries {
    if (old pool).has_editor(library) { pool.has_editor(library) }
  }

  claim every library in facts.libraries { pool.serves(library) or facts.awaits_editor(library) }

  claim every person: PersonId {
    if (old pool).is_editor(person) and not pool.is_editor(person) {
      was_warned_and_stayed_away((old pool).seats[person], person, facts.known)
    }
  }

  claim every library in facts.libraries {
    facts.awaits_editor(library) or facts.is_looked_after(library, pool)
  }

  claim every person: PersonId {
    if hand_back_stands(old pool, person, facts) {
      pool.seats.get(person) == (old pool).seats.get(person)
    }
  }

  claim keeps_people_and_requests(old pool, pool)
  claim every person in facts.returning { pool.is_editor(person) }
  claim starts_notices_today(old pool, pool, facts)
  claim drops_nothing(old pool, pool)

  // The review never ends with a license that it bought and another that is free.
  claim pool.licenses() == (old pool).licenses() or pool.free() == 0

  // Nothing that a review does is a request, so this holds throughout.
  away = who_is_away(facts.absences, pool, facts.known)

  // Downgrades come first, so that their licenses are there to reuse.
  var events = List<Event>()
  downgrade_due(edit pool, facts, away, edit events)
  restore_active(edit pool, facts.known, edit events)
  welcome_back(edit pool, facts, edit events)
  restore_maintainers(edit pool, facts, away, edit events)
  update_notices(edit pool, facts, away, edit events)
  events
}

// Their notice has run out, all of its days' activity is known, and none of that is theirs.
pub spec fn was_warned_and_stayed_away(seat: Seat, person: PersonId, known: Known) -> Bool {
  seat.access is :on_notice(notice)
    and notice.due <= known.today
    and known.through is some(through)
    and through >= notice.due - 1
    and every each_edit in known.edits_by(person) { each_edit.day < notice.given }
}

// They handed back and haven't edited on a later day, and neither a return nor a library calls for
// them.
pub spec fn hand_back_stands(pool: Pool, person: PersonId, facts: Facts) -> Bool {
  is_done_editing(pool, person, facts.known)
    and not facts.returning.has(person)
    and every library in facts.libraries {
      if library.has(person) {
        any other in library { facts.is_here(other, pool) and pool.is_editor(other) }
      }
    }
}

spec fn is_done_editing(pool: Pool, person: PersonId, known: Known) -> Bool {
  pool.seats.get(person)?.access is some(:handed_back(day))
    and every each_edit in known.edits_by(person) { each_edit.day <= day }
}

pub spec fn Facts.is_here(self, person: PersonId, pool: Pool) -> Bool {
  pool.seats.get(person) is some(seat) and not @is_away(person, seat)
}

// If the library has a maintainer who isn't away, it has an editor who isn't.
pub spec fn Facts.is_looked_after(self, library: Maintainers, pool: Pool) -> Bool {
  (every person in library { not @is_here(person, pool) })
    or any person in library { @is_here(person, pool) and pool.is_editor(person) }
}

// A notice is never backdated, or shorter than the policy's.
spec fn starts_notices_today(before: Pool, after: Pool, facts: Facts) -> Bool {
  every person, seat in after.seats {
    if seat.access is :on_notice(notice) and before.seats.get(person) != some(seat) {
      notice.given == facts.known.today and notice.due >= notice.given + facts.policy.notice_days
    }
  }
}

fn Facts.is_too_idle(self, person: PersonId, seat: Seat) -> Bool {
  @policy.reclaims(@policy.habit(@known, person, seat))
}

fn Facts.is_away(self, person: PersonId, seat: Seat) -> Bool {
  @absences.get(person) is some(absence) and absence.keeps_away(@known, person, seat)
}

fn Facts.upholds(self, notice: Notice, person: PersonId, seat: Seat) -> Bool {
  if @known.has_edited_since(person, notice.given) { return false }
  @is_too_idle(person, seat)
    or (@is_away(person, seat) and @policy.reclaims_during(@absences[person], notice.due))
}

fn Facts.is_due(self, person: PersonId, seat: Seat) -> Bool {
  :on_notice(notice) = seat.access else return false
  through = @known.through else return false
  through >= notice.due - 1 and @upholds(notice, person, seat) and not @returning.has(person)
}

fn Facts.awaits_editor(self, library: Maintainers) -> Bool {
  @arriving.any(person => library.has(person))
}

// Orders people from the longest idle to the least, and then by id.
fn Facts.rank(self, person: PersonId, seat: Seat) -> (Int, PersonId) {
  (-@policy.habit(@known, person, seat).idle_days, copy person)
}

// The longest idle go first, so that a library keeps whichever of its editors worked last.
fn downgrade_due(edit pool: Pool, facts: Facts, away: Set<PersonId>, edit events: List<Event>) {
  claim drops_nothing(old pool, pool) and pool.licenses() == (old pool).licenses()
  claim keeps_people_and_requests(old pool, pool)
  claim every library in facts.libraries {
    if (old pool).has_editor(library) { pool.has_editor(library) }
  }

  claim every library in facts.libraries {
    if (old pool).has_editor_here(library, away) { pool.has_editor_here(library, away) }
  }

  claim every person: PersonId {
    pool.seats.get(person) == (old pool).seats.get(person)
      or ((old pool).seats.get(person) is some(seat)
        and was_warned_and_stayed_away(seat, person, facts.known)
        and not pool.is_editor(person))
  }

  var due = pool.seats.filter_map((person, seat) => {
    if not facts.is_due(person, seat) { return none }
    facts.rank(person, seat)
  })

  due.sort()
  for (_, person) in due {
    if pool.downgrade(person, facts.libraries, facts.known.today, away) {
      events.push(:downgraded(person))
    }
  }
}

// An edit by a viewer shows that their downgrade was a mistake, or that they're back at work.
// People finish their work and then hand back, so an edit from that day shows neither.
fn restore_active(edit pool: Pool, known: Known, edit events: List<Event>) {
  claim only_gives(old pool, pool) and keeps_people_and_requests(old pool, pool)
  claim every person: PersonId {
    if is_done_editing(old pool, person, known) {
      pool.seats.get(person) == (old pool).seats.get(person)
    }
  }

  active = pool.seats.filter_map((person, seat) => {
    is_active = match seat.access {
      :editor | :on_notice(_) => false
      :viewer(notice) => known.has_edited_since(person, notice.given)
      :handed_back(day) => known.has_edited_since(person, day + 1)
    }

    if is_active { copy person } else { none }
  })

  for person in active { start_afresh(edit pool, person, known.today, edit events) }
}

// Whoever comes back from leave starts afresh, whatever has happened meanwhile.
fn welcome_back(edit pool: Pool, facts: Facts, edit events: List<Event>) {
  claim only_gives(old pool, pool) and keeps_people_and_requests(old pool, pool)
  claim every person in facts.returning { pool.is_editor(person) }
  claim every person: PersonId {
    facts.returning.has(person) or pool.seats.get(person) == (old pool).seats.get(person)
  }

  people = facts.returning.keys().sorted()
  for at, person in people {
    invariant every done in people[..at] { pool.is_editor(done) }

    start_afresh(edit pool, person, facts.known.today, edit events)
  }
}

fn start_afresh(edit pool: Pool, person: PersonId, today: Day, edit events: List<Event>) {
  answer = pool.grant_fresh_start(person, today)
  if event_for(person, answer) is some(event) { events.push(event) }
}

// A library with no editor gets back the maintainer whom downgrades would have spared. Those who
// are away don't count, unless all of them are.
fn restore_maintainers(
  edit pool: Pool,
  facts: Facts,
  away: Set<PersonId>,
  edit events: List<Event>,
) {
  claim every library in facts.libraries { pool.serves(library) or facts.awaits_editor(library) }
  claim every library in facts.libraries {
    pool.looks_after(library, away) or facts.awaits_editor(library)
  }

  claim only_gives(old pool, pool) and keeps_people_and_requests(old pool, pool)
  claim every person: PersonId {
    pool.seats.get(person) == (old pool).seats.get(person) or any library in facts.libraries {
      library.has(person) and not (old pool).has_editor_here(library, away)
    }
  }

  for at, library in facts.libraries {
    invariant every done in facts.libraries[..at] {
      pool.looks_after(done, away) or facts.awaits_editor(done)
    }

    invariant every done in facts.libraries[..at] { pool.serves(done) or facts.awaits_editor(done) }

    if pool.has_editor_here(library, away) or facts.awaits_editor(library) { continue }
    prove not (old pool).has_editor_here(library, away)
    is_anyone_here = pool.has_maintainer_here(library, away)
    if not is_anyone_here and pool.has_editor(library) { continue }
    joined = library.filter_map(person => {
      if is_anyone_here and away.has(person) { return none }
      facts.rank(person, try pool.seats.get(person))
    })

    (_, person) = joined.max() else continue
    source = pool.grant_for_library(person)
    events.push(:restored(person, source))
  }
}

fn update_notices(edit pool: Pool, facts: Facts, away: Set<PersonId>, edit events: List<Event>) {
  claim starts_notices_today(old pool, pool, facts) and drops_nothing(old pool, pool)
  claim pool.licenses() == (old pool).licenses() and pool.editors == old pool.editors
  claim keeps_people_and_requests(old pool, pool)
  claim every anyone: PersonId {
    pool.is_editor(anyone) == (old pool).is_editor(anyone)
      and pool.seats.has(anyone) == (old pool).seats.has(anyone)
  }

  claim every person: PersonId {
    (old pool).is_editor(person) or pool.seats.get(person) == (old pool).seats.get(person)
  }

  needed = Set.of(facts.libraries.filter_map(library => pool.needed_editor(library, away)))
  for person, seat in copy pool.seats {
    match seat.access {
      :editor => if facts.is_too_idle(person, seat) or away.has(person) {
        notice = facts.policy.notice(facts.known.today, facts.periods)
        if needed.has(person) or not facts.upholds(notice, person, seat) { continue }
        pool.set_notice(person, notice)
        events.push(:notice_given(person, notice.due))
      }
      :on_notice(notice) => if needed.has(person) or not facts.upholds(notice, person, seat) {
        pool.set_notice(person, none)
        events.push(:notice_withdrawn(person))
      }
      :viewer(_) | :handed_back(_) => {}
    }
  }
}
