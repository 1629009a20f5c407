// Checks the replay against a slow, plain model, which is written from README.md's words and calls
// none of the code's rules. The model looks through all of history afresh for every decision.
import random
import ./contract { Period, Price }
import ./known { Edit }
import ./library { Library }
import ./policy { Policy, Reclaim }
import ./pool { PersonId }
import ./replay { History, Moves, Person }

pub const names: List<PersonId> = ["ana", "bia", "caio", "davi"]  // in the order that they sort
pub const day_count = 60

pub data World {
  policy: Policy,
  since: List<Int>,                         // by person
  edits: List<List<Edit>>,                  // by person
  libraries: List<List<(Int, List<Int>)>>,  // each one's handovers in order: a day, and to whom
  periods: List<Period>,
  loads: List<(Int, Int)>,
  from: Int,
}

pub fn world_of(seed: u64) -> World {
  var rng = random.new(seed)
  daily_edit_days = 1 + rng.below(4)
  policy = Policy {
    reclaim: Reclaim.all[min(rng.below(5), 2)],
    daily_edit_days,
    window_days: daily_edit_days + rng.below(8),
    stopped_after_days: 1 + rng.below(12),
    monthly_idle_days: 1 + rng.below(6),
    notice_days: 1 + rng.below(4),
    waits_for_billing: rng.below(3) == 0,
  }

  var world = World {
    policy,
    since: [],
    edits: [],
    libraries: [],
    periods: [],
    loads: [],
    from: rng.below(15),
  }

  for _ in names {
    (since, rarity) = (rng.below(2) * rng.below(40), 2 + rng.below(25))
    var edits = List<Edit>()
    for day in since..day_count {
      if rng.below(rarity) == 0 {
        edits.push(Edit { day, known_on: day + 1 + rng.below(2) * rng.below(9) })
      }
    }

    world.since.push(since)
    world.edits.push(edits)
  }

  for _ in 0..rng.below(3) {
    var handovers = List<(Int, List<Int>)>()
    for day in [rng.below(10), 10 + rng.below(50)] {
      handovers.push((day, [rng.below(4), rng.below(4)]))
    }

    world.libraries.push(handovers)
  }

  var start = 0
  while start < day_count {
    end = start + 1 + rng.below(20)
    price = Price.units(rng.below(10_000))
    world.periods.push(Period {
      start,
      end,
      price,
      minimum: rng.below(2) * rng.below(6),
      may_reduce: rng.below(4) > 0,
    })

    start = end
  }

  for day in 10 + rng.below(80)..day_count {
    if rng.below(3) == 0 { world.loads.push((day, day - 1 - rng.below(2))) }
  }

  world
}

fn World.history(self) -> History {
  libraries = @libraries.map(handovers => {
    var library = Library {}
    for (day, people) in handovers { library.set(day, Set.of(people.map(it => copy names[it]))) }
    library
  })

  people = List.filled_by(names.size, i => Person(names[i], @since[i], @edits[i]))
  History {
    people,
    libraries,
    periods: @periods,
    loads: @loads.map(((day, through)) => (day, through)),
  }
}

pub data Model {
  world: World,
  today: Int = 0,
  licenses: Int = 0,
  is_editor: List<Bool> = [false, false, false, false],
  notice: List<(Int, Int)?> = [none, none, none, none],  // given and due. A viewer keeps theirs.
  asked_on: List<Int> = [0, 0, 0, 0],
  moves: Map<PersonId, Moves> = Map(),
}

fn Model.known_days(self, person: Int) -> List<Int> {
  @world.edits[person].filter(it => it.known_on <= @today).map(it => Int(it.day))
}

fn Model.through(self) -> Int {
  loaded = @world.loads.filter(it => it.0 <= @today).map(it => it.1).max() else return @today - 1
  max(loaded, @world.loads[0].0 - 1)
}

pub fn Model.idle_days(self, person: Int) -> Int {
  first = [0, 1, 2, 3].flat_map(it => @known_days(it)).min() else return 0
  signs = @known_days(person) + [first, @world.since[person], @asked_on[person]]
  max(@through() - (signs.max() else panic("there are signs")), 0)
}

fn Model.should_go(self, person: Int) -> Bool {
  (policy, idle, days) = (@world.policy, @idle_days(person), @known_days(person))
  if idle >= policy.stopped_after_days { return policy.reclaim != :nobody }
  last = days.max() else return false
  is_daily = days.count(day => day > last - policy.window_days) >= policy.daily_edit_days
  not is_daily and policy.reclaim == :stopped_and_monthly and idle >= policy.monthly_idle_days
}

pub fn Model.is_needed(self, person: Int) -> Bool {
  @world.libraries.any(handovers => {
    (_, people) = handovers.last_where(it => it.0 <= @today) else return false
    people.has(person) and people.all(other => other == person or not @is_editor[other])
  })
}

fn Model.edited_in_notice(self, person: Int) -> Bool {
  @notice[person] is some((given, _)) and @known_days(person).any(day => day >= given)
}

pub fn Model.editors(self) -> Int { @is_editor.count(it => it) }

pub fn Model.give_license(edit self, person: Int) {
  if @editors() == @licenses { @licenses += 1 }
  @is_editor[person] = true
  @notice[person] = none
  @asked_on[person] = @today
}

pub fn Model.review(edit self) {
  for person in [0, 1, 2, 3].sorted_by(it => -@idle_days(it)) {
    (_, due) = @notice[person] else continue
    may_go = @should_go(person) and not @edited_in_notice(person) and not @is_needed(person)
    if @is_editor[person] and @through() >= due - 1 and may_go {
      @is_editor[person] = false
      @moves.get_or_insert(names[person], Moves {}).downgrades.push(@today)
    }
  }

  for person in 0..4 {
    if not @is_editor[person] and @edited_in_notice(person) { @give_license(person) }
  }

  for handovers in copy @world.libraries {
    (_, people) = handovers.last_where(it => it.0 <= @today) else continue
    if people.any(it => @is_editor[it] or @world.since[it] == @today) { continue }
    joined = people.filter(it => @world.since[it] < @today)
    least_idle = joined.map(it => @idle_days(it)).min() else continue
    person = joined.filter(it => @idle_days(it) == least_idle).max() else panic("someone is")
    asked_on = @asked_on[person]
    @give_license(person)
    @asked_on[person] = asked_on  // It isn't a request.
  }

  for person in 0..4 {
    if not @is_editor[person] { continue }
    if not @should_go(person) or @is_needed(person) or @edited_in_notice(person) {
      @notice[person] = none
    } else if @notice[person] is none {
      var due = @today + @world.policy.notice_days
      while @world.policy.waits_for_billing
          and @world.periods.any(it => it.start <= due < it.end - 1) {
        due += 1
      }

      @notice[person] = (@today, due)
    }
  }
}

pub fn Model.start_period(edit self, period: Period) {
  @licenses = max(period.minimum, if period.may_reduce { @editors() } else { @licenses })
}

// Returns each bill in cents.
pub fn Model.run(edit self) -> List<Int> {
  for person in 0..4 {
    if @world.since[person] < @world.from { @give_license(person) }
  }

  var bills = List<Int>()
  for period in copy @world.periods {
    if period.end <= @world.from { continue }
    @start_period(period)
    var owed = 0
    for today in max(period.start, @world.from)..min(period.end, day_count) {
      @today = today
      @review()
      for person in 0..4 {
        if @world.since[person] == today { @give_license(person) }
        if not @is_editor[person] and @world.edits[person].any(it => it.day == today) {
          @moves.get_or_insert(names[person], Moves {}).lockouts.push(today)
          @give_license(person)
        }
      }

      owed += @licenses * period.price.units
    }

    length = period.end - period.start
    bills.push(owed / length + if owed % length * 2 >= length { 1 } else { 0 })
  }

  bills
}

test "a replay agrees with the plain model" (seed: u64) {
  world = world_of(seed)
  outcome = replay.replay(world.history(), world.policy, world.from, day_count - 1)
  var model = Model { world }
  expect outcome.costs.bills.map(bill => bill.amount.units) == model.run()
  expect outcome.moves == model.moves
}

fn downgrades_until(world: World, last: Int) -> List<List<Int>> {
  moves = replay.replay(world.history(), world.policy, world.from, day_count - 1).moves
  names.map(
    name => (moves.get(name)?.downgrades else []).filter(day => day <= last).map(day => Int(day))
  )
}

test "what happens from a day on changes no decision up to that day" (seed: u64, other_seed: u64) {
  (world, other, cut) = (world_of(seed), world_of(other_seed), Int(seed % day_count))
  var changed = copy world
  for person, edit edits in changed.edits {
    edits.retain(it => it.day < cut)
    edits.extend(other.edits[person].filter(it => it.day >= max(cut, world.since[person])))

    // Earlier edits that are still unknown on that day might never come to light.
    for edit unknown in edits {
      if unknown.known_on > cut { unknown.known_on += 1000 }
    }
  }

  expect downgrades_until(changed, cut) == downgrades_until(world, cut)
}

test "reclaiming never costs more than keeping every license" (seed: u64) {
  world = world_of(seed)
  kept = replay.replay(world.history(), Policy { reclaim: :nobody }, world.from, day_count - 1)
  reclaimed = replay.replay(world.history(), world.policy, world.from, day_count - 1)
  expect kept.moves.is_empty() and reclaimed.costs.total <= kept.costs.total
}
