// Draws small worlds: four people, with a policy, billing periods and all that happens in 60 days.
import random
import /src/absence { Absence, Record }
import /src/contract { Period, Price }
import /src/known { Edit }
import /src/library { Library }
import /src/policy { Policy, Reclaim }
import /src/pool { PersonId }
import /src/replay { History, Person }

pub const names: List<PersonId> = ["ana", "bia", "caio", "davi"]  // in the order that they sort
pub const day_count = 60

pub data World {
  policy: Policy,
  since: List<Int>,                         // by person
  edits: List<List<Edit>>,                  // by person
  libraries: List<List<(Int, List<Int>)>>,  // each one's handovers in order: a day, and to whom
  periods: List<Period>,
  loads: List<(Int, Int)>,
  from: Int,
  // by person: what was known from a day on
  absences: List<List<(Int, Absence?)>> = [[], [], [], []],
}

pub fn world_of(seed: u64) -> World {
  var rng = random.new(seed)
  daily_edit_days = 1 + rng.below(4)
  policy = Policy {
    reclaim: Reclaim.all[min(rng.below(5), 2)],
    daily_edit_days,
    window_days: daily_edit_days + rng.below(8),
    stopped_after_days: 1 + rng.below(12),
    monthly_idle_days: 1 + rng.below(6),
    notice_days: 1 + rng.below(4),
    waits_for_billing: rng.below(3) == 0,
  }

  var world = World {
    policy,
    since: [],
    edits: [],
    libraries: [],
    periods: [],
    loads: [],
    from: rng.below(15),
  }

  for _ in names {
    (since, rarity) = (rng.below(2) * rng.below(40), 2 + rng.below(25))
    var edits = List<Edit>()
    for day in since..day_count {
      if rng.below(rarity) == 0 {
        edits.push(Edit { day, known_on: day + 1 + rng.below(2) * rng.below(9) })
      }
    }

    world.since.push(since)
    world.edits.push(edits)
  }

  for _ in 0..rng.below(3) {
    var handovers = List<(Int, List<Int>)>()
    for day in [rng.below(10), 10 + rng.below(50)] {
      handovers.push((day, [rng.below(4), rng.below(4)]))
    }

    world.libraries.push(handovers)
  }

  var start = 0
  while start < day_count {
    end = start + 1 + rng.below(20)
    price = Price.units(rng.below(10_000))
    world.periods.push(Period {
      start,
      end,
      price,
      minimum: rng.below(2) * rng.below(6),
      may_reduce: rng.below(4) > 0,
    })

    start = end
  }

  for day in 10 + rng.below(80)..day_count {
    if rng.below(3) == 0 { world.loads.push((day, day - 1 - rng.below(2))) }
  }

  world
}

// Draws leave or a leaving, which may be long over or still to come, or else a cancellation.
pub fn draw_absence(edit rng: random.Rng, since: Int, today: Int, standing: Absence?) -> Absence? {
  if rng.below(6) == 0 { return none }
  var from = max(today - 8 + rng.below(14), since + 1)
  if standing is some(it) and rng.below(2) == 0 { from = it.from }
  if rng.below(5) == 0 { return Absence { from } }
  back_on = if rng.below(2) == 0 { today - 1 + rng.below(4) } else { from + rng.below(20) }
  Absence { from, back_on: max(back_on, from + 1) }
}

pub fn world_with_absences(seed: u64) -> World {
  var world = world_of(seed), rng = random.new(seed +% 1)
  for person, edit changes in world.absences {
    for day in 0..day_count {
      standing = changes.last()?.1
      is_due_back = standing?.back_on is some(back_on) and back_on == day
      if rng.below(if is_due_back { 3 } else { 15 }) == 0 {
        changes.push((day, draw_absence(edit rng, world.since[person], day, standing)))
      }
    }
  }

  world
}

pub fn World.history(self) -> History {
  libraries = @libraries.map(handovers => {
    var library = Library {}
    for (day, people) in handovers { library.set(day, Set.of(people.map(it => copy names[it]))) }
    library
  })

  people = List.filled_by(names.size, i => Person(names[i], @since[i], @edits[i]))
  var absences = Map<PersonId, Record>()
  for person, changes in @absences {
    for (day, absence) in changes {
      absences.get_or_insert(names[person], Record {}).set(day, absence)
    }
  }

  History {
    absences,
    people,
    libraries,
    periods: @periods,
    loads: @loads.map(((day, through)) => (day, through)),
  }
}
