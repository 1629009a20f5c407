// Checks the replay against a slow, plain model, which is written from README.md's words and calls
// none of the code's rules. The model looks through all of history afresh for every decision.
import random
import ./absence { Absence, Record }
import ./contract { Period, Price }
import ./known { Edit }
import ./library { Library }
import ./policy { Policy, Reclaim }
import ./pool { PersonId }
import ./replay { History, Moves, Person }

pub const names: List<PersonId> = ["ana", "bia", "caio", "davi"]  // in the order that they sort
pub const day_count = 60

pub data World {
  policy: Policy,
  since: List<Int>,                         // by person
  edits: List<List<Edit>>,                  // by person
  libraries: List<List<(Int, List<Int>)>>,  // each one's handovers in order: a day, and to whom
  periods: List<Period>,
  loads: List<(Int, Int)>,
  from: Int,
  // by person: what was known from a day on
  absences: List<List<(Int, Absence?)>> = [[], [], [], []],
}

pub fn world_of(seed: u64) -> World {
  var rng = random.new(seed)
  daily_edit_days = 1 + rng.below(4)
  policy = Policy {
    reclaim: Reclaim.all[min(rng.below(5), 2)],
    daily_edit_days,
    window_days: daily_edit_days + rng.below(8),
    stopped_after_days: 1 + rng.below(12),
    monthly_idle_days: 1 + rng.below(6),
    notice_days: 1 + rng.below(4),
    waits_for_billing: rng.below(3) == 0,
  }

  var world = World {
    policy,
    since: [],
    edits: [],
    libraries: [],
    periods: [],
    loads: [],
    from: rng.below(15),
  }

  for _ in names {
    (since, rarity) = (rng.below(2) * rng.below(40), 2 + rng.below(25))
    var edits = List<Edit>()
    for day in since..day_count {
      if rng.below(rarity) == 0 {
        edits.push(Edit { day, known_on: day + 1 + rng.below(2) * rng.below(9) })
      }
    }

    world.since.push(since)
    world.edits.push(edits)
  }

  for _ in 0..rng.below(3) {
    var handovers = List<(Int, List<Int>)>()
    for day in [rng.below(10), 10 + rng.below(50)] {
      handovers.push((day, [rng.below(4), rng.below(4)]))
    }

    world.libraries.push(handovers)
  }

  var start = 0
  while start < day_count {
    end = start + 1 + rng.below(20)
    price = Price.units(rng.below(10_000))
    world.periods.push(Period {
      start,
      end,
      price,
      minimum: rng.below(2) * rng.below(6),
      may_reduce: rng.below(4) > 0,
    })

    start = end
  }

  for day in 10 + rng.below(80)..day_count {
    if rng.below(3) == 0 { world.loads.push((day, day - 1 - rng.below(2))) }
  }

  world
}

// Draws leave or a leaving, which may be long over or still to come, or else a cancellation.
pub fn draw_absence(edit rng: random.Rng, since: Int, today: Int, standing: Absence?) -> Absence? {
  if rng.below(6) == 0 { return none }
  var from = max(today - 8 + rng.below(14), since + 1)
  if standing is some(it) and rng.below(2) == 0 { from = it.from }
  if rng.below(5) == 0 { return Absence { from } }
  back_on = if rng.below(2) == 0 { today - 1 + rng.below(4) } else { from + rng.below(20) }
  Absence { from, back_on: max(back_on, from + 1) }
}

// Whether the team has to cancel the absence on record before it can record the new one.
pub fn is_in_the_way(standing: Absence?, new: Absence?, known_on: Int) -> Bool {
  (some(first), some(second)) = (standing, new) else return false
  back_on = first.back_on else return second.back_on is not none
  back_on > known_on
    and every day in first.from..back_on { not (second.from <= day < (second.back_on else 1000)) }
}

pub fn world_with_absences(seed: u64) -> World {
  var world = world_of(seed), rng = random.new(seed +% 1)
  for person, edit changes in world.absences {
    for day in 0..day_count {
      standing = changes.last()?.1
      is_due_back = standing?.back_on is some(back_on) and back_on == day
      if rng.below(if is_due_back { 3 } else { 15 }) == 0 {
        changes.push((day, draw_absence(edit rng, world.since[person], day, standing)))
      }
    }
  }

  world
}

fn World.history(self) -> History {
  libraries = @libraries.map(handovers => {
    var library = Library {}
    for (day, people) in handovers { library.set(day, Set.of(people.map(it => copy names[it]))) }
    library
  })

  people = List.filled_by(names.size, i => Person(names[i], @since[i], @edits[i]))
  var absences = Map<PersonId, Record>()
  for person, changes in @absences {
    for (day, absence) in changes {
      absences.get_or_insert(names[person], Record {}).set(day, absence)
    }
  }

  History {
    absences,
    people,
    libraries,
    periods: @periods,
    loads: @loads.map(((day, through)) => (day, through)),
  }
}

pub data Model {
  world: World,
  today: Int = 0,
  licenses: Int = 0,
  is_editor: List<Bool> = [false, false, false, false],
  notice: List<(Int, Int)?> = [none, none, none, none],   // given and due. A viewer keeps theirs.
  handed_back_on: List<Int?> = [none, none, none, none],  // for as long as they're a viewer
  idle_from: List<Int> = [0, 0, 0, 0],
  requests: List<(Int, Int)> = [],  // who asked for their license, and when
  moves: Map<PersonId, Moves> = Map(),
}

fn Model.known_days(self, person: Int) -> List<Int> {
  @world.edits[person].filter(it => it.known_on <= @today).map(it => Int(it.day))
}

fn Model.through(self) -> Int {
  loaded = @world.loads.filter(it => it.0 <= @today).map(it => it.1).max() else return @today - 1
  max(loaded, @world.loads[0].0 - 1)
}

pub fn Model.idle_days(self, person: Int) -> Int {
  first = [0, 1, 2, 3].flat_map(it => @known_days(it)).min() else return 0
  signs = @known_days(person) + [first, @world.since[person], @idle_from[person]]
  max(@through() - (signs.max() else panic("there are signs")), 0)
}

pub fn Model.absence(self, person: Int, day: Int) -> Absence? {
  @world.absences[person].last_where(it => it.0 <= day)?.1
}

pub fn Model.is_away(self, person: Int) -> Bool {
  absence = @absence(person, @today) else return false
  signs = @known_days(person) + @requests.filter(it => it.0 == person).map(it => it.1)
  absence.from <= @today < (absence.back_on else 1000) and signs.all(day => day < absence.from)
}

// Returns whose record, as it was on `known_on`, has them back on that day.
pub fn Model.due_back(self, day: Int, known_on: Int) -> List<Int> {
  [0, 1, 2, 3].filter(it => @absence(it, known_on)?.back_on is some(back_on) and back_on == day)
}

fn Model.should_go(self, person: Int, due: Int) -> Bool {
  if @is_too_idle(person) { return true }
  if not @is_away(person) { return false }
  back_on = @absence(person, @today)?.back_on else return true
  @world.policy.reclaim != :nobody and due < back_on
}

fn Model.is_too_idle(self, person: Int) -> Bool {
  (policy, idle, days) = (@world.policy, @idle_days(person), @known_days(person))
  if idle >= policy.stopped_after_days { return policy.reclaim != :nobody }
  last = days.max() else return false
  is_daily = days.count(day => day > last - policy.window_days) >= policy.daily_edit_days
  not is_daily and policy.reclaim == :stopped_and_monthly and idle >= policy.monthly_idle_days
}

pub fn Model.libraries(self) -> List<List<Int>> {
  @world.libraries.filter_map(handovers => handovers.last_where(it => it.0 <= @today)?.1)
}

pub fn Model.is_only_editor(self, person: Int) -> Bool {
  @libraries().any(people => Set.of(people.filter(it => @is_editor[it])).keys() == [person])
}

fn Model.is_needed(self, person: Int) -> Bool {
  @is_only_editor(person) or @libraries().any(people => {
    Set.of(people.filter(it => @is_editor[it] and not @is_away(it))).keys() == [person]
  })
}

fn Model.edited_in_notice(self, person: Int) -> Bool {
  @notice[person] is some((given, _)) and @known_days(person).any(day => day >= given)
}

fn Model.edited_after_handing_back(self, person: Int) -> Bool {
  @handed_back_on[person] is some(handed_on) and @known_days(person).any(day => day > handed_on)
}

pub fn Model.editors(self) -> Int { @is_editor.count(it => it) }

pub fn Model.give_license(edit self, person: Int) {
  if @editors() == @licenses { @licenses += 1 }
  @is_editor[person] = true
  @handed_back_on[person] = none
  @notice[person] = none
  @idle_from[person] = @today
}

pub fn Model.start_afresh(edit self, person: Int) {
  if not @is_editor[person] { @give_license(person) }
  @notice[person] = none
  @idle_from[person] = @today
}

pub fn Model.ask(edit self, person: Int) {
  @start_afresh(person)
  @requests.push((person, @today))
}

pub fn Model.hand_back(edit self, person: Int) {
  has_left = @absence(person, @today) is some(it) and it.back_on is none and it.from <= @today
  if has_left or not @is_editor[person] or @is_only_editor(person) { return }
  @is_editor[person] = false
  @notice[person] = none
  @handed_back_on[person] = @today
}

// Those `at_work` have edited today, and ask once this is over.
pub fn Model.review(edit self, returning: [Int] = [], at_work: [Int] = []) {
  for person in [0, 1, 2, 3].sorted_by(it => -@idle_days(it)) {
    (_, due) = @notice[person] else continue
    if returning.has(person) { continue }
    may_go = @should_go(person, due) and not @edited_in_notice(person) and not @is_needed(person)
    if @is_editor[person] and @through() >= due - 1 and may_go {
      @is_editor[person] = false
      @moves.get_or_insert(names[person], Moves {}).downgrades.push(@today)
    }
  }

  for person in 0..4 {
    if not @is_editor[person] and @edited_in_notice(person) { @give_license(person) }
    if @edited_after_handing_back(person) { @give_license(person) }
  }

  for person in returning { @start_afresh(person) }

  for people in @libraries() {
    if people.any(it => @world.since[it] == @today or at_work.has(it)) { continue }
    var joined = people.filter(it => @world.since[it] < @today)
    if not joined.all(it => @is_away(it)) { joined.retain(it => not @is_away(it)) }
    if joined.any(it => @is_editor[it]) { continue }
    least_idle = joined.map(it => @idle_days(it)).min() else continue
    person = joined.filter(it => @idle_days(it) == least_idle).max() else panic("someone is")
    idle_from = @idle_from[person]
    @give_license(person)
    @idle_from[person] = idle_from  // It isn't a request.
  }

  for person in 0..4 {
    if not @is_editor[person] { continue }
    var due = @today + @world.policy.notice_days
    billing_dates = @world.periods.flat_map(it => [it.start, it.end])
    if @world.policy.waits_for_billing and billing_dates.any(it => it > due) {
      while not billing_dates.has(due + 1) { due += 1 }
    }

    notice = @notice[person] else (@today, due)
    may_go =
      @should_go(person, notice.1) and not @is_needed(person) and not @edited_in_notice(person)
    @notice[person] = if may_go { notice } else { none }
  }
}

pub fn Model.start_period(edit self, period: Period) {
  @licenses = max(period.minimum, if period.may_reduce { @editors() } else { @licenses })
}

fn Model.replayed_returns(self, day: Int) -> List<Int> {
  @due_back(day, known_on: day - 1) + @due_back(day, known_on: day)
}

// Returns each bill in cents.
pub fn Model.run(edit self) -> List<Int> {
  @today = @world.from
  first_period =
    @world.periods.last_where(it => it.start <= @today) else panic("one starts on day 0")
  for person in 0..4 {
    if @is_away(person)
        and @absence(person, @today) is some(absence)
        and absence.back_on is none
        and absence.from < first_period.start {
      @notice[person] = (absence.from, absence.from)
    } else if @world.since[person] < @today {
      @give_license(person)
      @idle_from[person] = 0  // Starting with a license isn't a sign of life.
    }
  }

  for day in 0..@world.from {
    for person in @replayed_returns(day) { @idle_from[person] = day }
  }

  var bills = List<Int>()
  for period in copy @world.periods {
    if period.end <= @world.from { continue }
    @start_period(period)
    var owed = 0
    for today in max(period.start, @world.from)..min(period.end, day_count) {
      @today = today
      @review(@replayed_returns(today))
      for person in 0..4 {
        if @world.since[person] == today { @give_license(person) }
        if not @is_editor[person] and @world.edits[person].any(it => it.day == today) {
          @moves.get_or_insert(names[person], Moves {}).lockouts.push(today)
          @ask(person)
        }
      }

      owed += @licenses * period.price.units
    }

    length = period.end - period.start
    bills.push(owed / length + if owed % length * 2 >= length { 1 } else { 0 })
  }

  bills
}

test "a replay agrees with the plain model" (seed: u64) {
  var world = each(world_of(seed), world_with_absences(seed))
  world.from += each(0, 20, 40)  // By the later days, some people have left.
  outcome = replay.replay(world.history(), world.policy, world.from, day_count - 1)
  var model = Model { world }
  expect outcome.costs.bills.map(bill => bill.amount.units) == model.run()
  expect outcome.moves == model.moves
}

fn downgrades_until(world: World, last: Int) -> List<List<Int>> {
  moves = replay.replay(world.history(), world.policy, world.from, day_count - 1).moves
  names.map(
    name => (moves.get(name)?.downgrades else []).filter(day => day <= last).map(day => Int(day))
  )
}

test "what happens from a day on changes no decision up to that day" (seed: u64, other_seed: u64) {
  (world, other, cut) = (world_of(seed), world_of(other_seed), Int(seed % day_count))
  var changed = copy world
  for person, edit edits in changed.edits {
    edits.retain(it => it.day < cut)
    edits.extend(other.edits[person].filter(it => it.day >= max(cut, world.since[person])))

    // Earlier edits that are still unknown on that day might never come to light.
    for edit unknown in edits {
      if unknown.known_on > cut { unknown.known_on += 1000 }
    }
  }

  expect downgrades_until(changed, cut) == downgrades_until(world, cut)
}

test "what's recorded about absences after a day changes nothing in a replay up to that day" (
  seed: u64,
  other_seed: u64,
) {
  (world, cut) = (world_with_absences(seed), 15 + Int(seed % (day_count - 15)))
  var changed = copy world, rng = random.new(other_seed)
  for person, edit changes in changed.absences {
    changes.retain(it => it.0 <= cut)
    for day in cut + 1..cut + 1 + rng.below(4) {
      changes.push((day, draw_absence(edit rng, world.since[person], rng.below(day), none)))
    }
  }

  expect downgrades_until(changed, cut) == downgrades_until(world, cut)
  outcomes = [world, changed].map(it => replay.replay(it.history(), it.policy, it.from, cut))
  expect outcomes[0].moves == outcomes[1].moves
    and outcomes[0].costs.bills == outcomes[1].costs.bills
}

test "someone who left before a replay's first period costs the same as if they had never joined" (
  seed: u64,
) {
  var world = world_with_absences(seed), rng = random.new(~seed)
  world.from += 25
  start = world.periods.last_where(it => it.start <= world.from)?.start else panic("one does")

  // Davi has no edits and no library, but may have had leave before.
  world.edits[3] = []
  for edit handovers in world.libraries {
    for edit handover in handovers { handover.1.retain(it => it != 3) }
  }

  var without = copy world
  without.since[3] = day_count
  without.absences[3] = []

  known_on = rng.below(world.from)
  world.since[3] = 0
  world.absences[3].retain(it => it.0 < known_on)
  world.absences[3].push((known_on, Absence { from: 1 + rng.below(start - 1) }))

  outcomes =
    [world, without].map(it => replay.replay(it.history(), it.policy, it.from, day_count - 1))
  expect outcomes[0].costs.bills == outcomes[1].costs.bills
    and outcomes[0].moves == outcomes[1].moves
}

test "nobody is locked out on the day that they're due back" (seed: u64) {
  world = world_with_absences(seed)
  (model, outcome) =
    (Model { world }, replay.replay(world.history(), world.policy, world.from, day_count - 1))
  for person, id in names {
    for day in outcome.moves.get(id)?.lockouts else [] {
      expect not model.replayed_returns(day).has(person)
    }
  }
}

test "reclaiming never costs more than keeping every license" (seed: u64) {
  world = world_of(seed)
  kept = replay.replay(world.history(), Policy { reclaim: :nobody }, world.from, day_count - 1)
  reclaimed = replay.replay(world.history(), world.policy, world.from, day_count - 1)
  expect kept.moves.is_empty() and reclaimed.costs.total <= kept.costs.total
}
