// Replays history under a policy, one day at a time, with the same pool and review as the live
// service.
import ./absence { Absence, Record }
import ./billing { Costs }
import ./calendar { Day }
import ./contract { Period }
import ./known { Edit, Known }
import ./library { Library }
import ./policy { Policy }
import ./pool { Maintainers, Notice, PersonId, Pool, Seat }
import ./review { Facts }

pub type Person {
  pub readonly id: PersonId,
  since: Day,
  days: List<Day>,                // what really happened, in order. Only a lockout depends on this.
  pub readonly news: List<Edit>,  // the same edits, in the order in which they became known
}

pub fn Person.new(id: PersonId, since: Day, edits: [Edit]) -> Person {
  claim result.id == id and result.since == since and is_permutation(result.news, edits)

  Person {
    id,
    since,
    days: edits.map(it => it.day).sorted(),
    news: edits.sorted_by(it => it.known_on),
  }
}

fn Person.edited_on(self, day: Day) -> Bool {
  @days.get(@days.partition_point(it => it < day)) == some(day)
}

pub data History {
  people: List<Person>,
  libraries: List<Library>,
  periods: List<Period>,
  loads: List<(Day, Day)>,  // in order: a day of loading, and the last complete day by then
  absences: Map<PersonId, Record> = Map(),
}

// The person's absence by the last change that was known on that day.
spec fn History.had_on_record(self, id: PersonId, day: Int) -> Absence? {
  @absences.get(id)?.versions.last_where(it => it.known_on <= day)?.absence
}

spec fn History.had_return(self, id: PersonId, day: Day) -> Bool {
  @had_on_record(id, day)?.back_on == some(day) or @had_on_record(id, day - 1)?.back_on == some(day)
}

// By what's known, they're away as a leaver, and left before that day's billing period.
spec fn History.is_past_leaver(self, id: PersonId, known: Known) -> Bool {
  @had_on_record(id, known.today) is some(absence)
    and absence.back_on is none
    and @periods.first_where(it => it.start <= known.today < it.end) is some(period)
    and absence.from < period.start
    and every news in known.edits_by(id) { news.day < absence.from }
}

fn History.absences_on(self, day: Day) -> Map<PersonId, Absence> {
  claim every id: PersonId { result.get(id) == @had_on_record(id, day) }

  var absences = Map<PersonId, Absence>()
  for id, record in @absences {
    if record.as_known_on(day) is some(absence) { absences[id] = absence }
  }

  absences
}

fn History.returning_on(self, day: Day) -> Set<PersonId> {
  claim every id: PersonId { result.has(id) == @had_return(id, day) }

  Set.of(@absences.filter_map((id, record) => if record.returns_on(day) { copy id } else { none }))
}

fn History.period_on(self, day: Day) -> Period {
  @periods.first_where(it => it.covers(day)) else panic("the contract covers it")
}

// Returns the day of the earliest edit by anyone, whenever it became known.
pub fn History.first_edit(self) -> Day? { @people.filter_map(person => person.days.first()).min() }

// Everything in `known` had come to light by its day: each edit, and that no others were missing.
spec fn History.had_shown(self, known: Known) -> Bool {
  (every id: PersonId {
    every news in known.edits_by(id) {
      news.known_on <= known.today
        and any person in @people { person.id == id and person.news.has(news) }
    }
  }) and if known.through is some(through) { @had_loaded(through, known.today) }
}

spec fn History.had_loaded(self, day: Int, today: Day) -> Bool {
  day < today
    and (@loads.size == 0
      or day < @loads[0].0
      or any (loaded_on, through) in @loads { loaded_on <= today and day <= through })
}

// Returns the last day whose activity was complete on `today`. History from before the first load
// counts as having come in daily. On the calendar's first day, the result is too early for a Day.
fn History.complete_on(self, today: Day) -> Int {
  claim @had_loaded(result, today)

  (_, loaded) = @loads.last_where(((day, _)) => day <= today) else return today - 1
  min(max(loaded, @loads[0].0 - 1), today - 1)
}

pub const max_days = 731

pub type Refusal = no_contract | no_activity | past_activity | outside_contract | bad_length

// Returns a replay's first and last days. Unless it's given dates, it covers the latest 365 days
// that have both terms and complete activity.
pub fn choose_days(
  periods: [Period],
  complete_through: Day?,
  wanted_from: Day?,
  wanted_to: Day?,
) -> (Day, Day) {
  first = periods.first() else fail Refusal.no_contract
  (start, end) = (first.start, periods[periods.size - 1].end)
  through = complete_through else fail Refusal.no_activity
  to = wanted_to else min(through, end - 1)
  from = wanted_from else max(to - 364, start)
  if to > through { fail Refusal.past_activity }
  if min(from, to) < start or to >= end { fail Refusal.outside_contract }
  if not (0 <= to - from < max_days) { fail Refusal.bad_length }
  (from, to)
}

pub data Moves { downgrades: List<Day> = [], lockouts: List<Day> = [] }

pub data Outcome {
  costs: Costs,
  moves: Map<PersonId, Moves>,  // for each person who was ever downgraded or locked out
}

// Everyone who had joined by `from` starts with a license and no notice, except for past leavers.
// Nobody answers a notice except by editing. A viewer who comes to edit is locked out, and asks for
// their license back.
pub fn replay(history: History, policy: Policy, from: Day, to: Day) -> Outcome {
  // There's a review for each day in turn, and it's the only way to lose a license.
  claim before review.review(_, facts) { facts.known.today == from + review.review.calls.size }
  claim never uses Pool.downgrade except [review.review]
  claim never uses Pool.hand_back
  claim never uses Pool.of except [starting_pool]

  // Its first review finds no license that a past leaver had.
  claim before review.review(pool, facts) {
    if facts.known.today == from { history.starts_with(pool, facts.known) }
  }

  // It's told only what had come to light by that day.
  claim before review.review(_, facts) { history.had_shown(facts.known) }

  // It goes by each absence as it was on record that day.
  claim before review.review(_, facts) {
    every id: PersonId {
      facts.absences.get(id) == history.had_on_record(id, facts.known.today)
        and facts.returning.has(id) == history.had_return(id, facts.known.today)
    }
  }

  claim never uses Pool.grant_fresh_start except [review.review]

  // It protects every library, with the maintainers that it had on that day.
  claim before review.review(_, facts) {
    are_as_on(facts.libraries, history.libraries, facts.known.today)
  }

  // A library waits for an editor only if that's someone who joins on that very day.
  claim before review.review(_, facts) {
    every id in facts.arriving {
      any person in history.people { person.id == id and person.since == facts.known.today }
    }
  }

  // One count of licenses is billed for each day.
  claim before billing.costs(periods, first_day, daily) {
    periods == history.periods and first_day == from and daily.size == max(to - from + 1, 0)
  }

  var known = Known(from), learned = List.filled(history.people.size, 0)
  catch_up(edit known, edit learned, history)
  var pool = starting_pool(history, known)
  var libraries = history.libraries.map(library => library.maintainers_on(from))
  var moves = Map<PersonId, Moves>(), daily = List<Size>()
  for today in from..=to {
    invariant known.today <= today and history.had_shown(known)
    invariant review.review.calls.size == today - from and daily.size == today - from
    invariant are_as_on(libraries, history.libraries, max(today - 1, from))
    invariant if today == from {
      known.today == from and history.starts_with(pool, known) and pool.minimum == 0
    }

    if today > from {
      known.advance_to(today)
      catch_up(edit known, edit learned, history)
      follow_handovers(edit libraries, history.libraries, today)
    }

    period = history.period_on(today)
    if today == period.start or today == from {
      pool.start_period(period.minimum, period.may_reduce)
    }

    prove if today == from { history.starts_with(pool, known) }
    arriving = history.people.filter_map(it => if it.since == today { copy it.id } else { none })
    for event in review.review(edit pool, Facts {
      policy,
      known,
      libraries,
      periods: history.periods,
      arriving,
      absences: history.absences_on(today),
      returning: history.returning_on(today),
    }) {
      if event is :downgraded(id) {
        moves.get_or_insert(id, Moves {}).downgrades.push(known.today)
      }
    }

    work(edit pool, edit moves, history.people, today)
    daily.push(pool.licenses())
  }

  Outcome { costs: billing.costs(history.periods, from, daily), moves }
}

// There's a license for each person in the pool who isn't a past leaver, and for nobody else.
spec fn History.starts_with(self, pool: Pool, known: Known) -> Bool {
  pool.held == pool.editors
    and every id, _ in pool.seats { pool.is_editor(id) == not @is_past_leaver(id, known) }
}

// Returns the pool as a replay's first day begins.
fn starting_pool(history: History, known: Known) -> Pool {
  claim history.starts_with(result, known) and result.minimum == 0
  claim every id, seat in result.seats { history.had_fresh_start(id, seat, known.today) }

  var seats = Map<PersonId, Seat>()
  for person in history.people {
    invariant every id, seat in seats { seat.is_editor() == not history.is_past_leaver(id, known) }

    if person.since < known.today { seats[person.id] = starting_seat(history, person, known) }
  }

  Pool.of(seats)
}

// If the seat has a fresh start, that's a return from before the first day.
spec fn History.had_fresh_start(self, id: PersonId, seat: Seat, first_day: Day) -> Bool {
  if seat.renewed_on is some(day) { day < first_day and @had_return(id, day) }
}

fn starting_seat(history: History, person: Person, known: Known) -> Seat {
  claim result.is_editor() == not history.is_past_leaver(person.id, known)
  claim history.had_fresh_start(person.id, result, known.today)

  record = history.absences.get(person.id) else return Seat { since: person.since }

  // A return from before the first day starts idle days again, just as an edit from then does.
  seat = Seat { since: person.since, renewed_on: record.last_return_before(known.today) }
  absence = record.as_known_on(known.today) else return seat
  billing_date = history.period_on(known.today).start
  has_left = absence.is_leaving() and absence.keeps_away(known, person.id, seat)
  if not has_left or absence.from >= billing_date { return seat }

  // A past leaver starts as if given notice on leaving, so an edit from then on brings their
  // license back. Nothing goes by a viewer's `due`. It's the billing date on which the license is
  // taken to have been given up.
  Seat { ..seat, access: :viewer(Notice { given: absence.from, due: billing_date }) }
}

// Learns what had become known by `known.today`. `learned` counts each person's news so far.
fn catch_up(edit known: Known, edit learned: List<Int>, history: History) {
  claim known.today == old known.today
  claim if history.had_shown(old known) { history.had_shown(known) }

  if Day.of(history.complete_on(known.today)) is some(day) { known.complete_through(day) }
  for i, person in history.people {
    invariant if history.had_shown(old known) { history.had_shown(known) }

    while person.news.get(learned[i]) is some(news) and news.known_on <= known.today {
      known.learn(person.id, news)
      learned[i] += 1
    }
  }
}

spec fn are_as_on(current: [Maintainers], libraries: [Library], day: Int) -> Bool {
  current.size == libraries.size and every i, library in libraries {
    current[i] == (library.versions.last_where(it => it.since <= day)?.maintainers else Set())
  }
}

fn follow_handovers(edit current: List<Maintainers>, libraries: [Library], today: Day) {
  claim if are_as_on(old current, libraries, today)
      or are_as_on(old current, libraries, today - 1) {
    are_as_on(current, libraries, today)
  }

  for i, library in libraries {
    if library.versions.any(it => it.since == today) { current[i] = library.maintainers_on(today) }
  }
}

// The working day, which follows its review.
fn work(edit pool: Pool, edit moves: Map<PersonId, Moves>, people: [Person], today: Day) {
  // Today's edits aren't known yet, so they can't end an editor's notice or their idle days.
  claim every id: PersonId {
    if (old pool).is_editor(id) { pool.seats.get(id) == (old pool).seats.get(id) }
  }

  claim every person in people { person.since != today or pool.is_editor(person.id) }

  for person in people {
    if person.since == today { _ = pool.add(person.id, today) }
    if person.edited_on(today) and not pool.is_editor(person.id) {
      moves.get_or_insert(person.id, Moves {}).lockouts.push(today)
      _ = pool.grant_request(person.id, today)
    }
  }
}
