// Replays drawn worlds with no server, and compares the outcome with the model's or another
// replay's.
import random
import /src/absence { Absence }
import /src/policy { Policy }
import /src/replay
import ./model { Model }
import ./worlds { World, day_count, draw_absence, names, world_of, world_with_absences }

test "a replay agrees with the plain model" (seed: u64) {
  var world = each(world_of(seed), world_with_absences(seed))
  world.from += each(0, 20, 40)  // By the later days, some people have left.
  outcome = replay.replay(world.history(), world.policy, world.from, day_count - 1)
  var model = Model { world }
  expect outcome.costs.bills.map(bill => bill.amount.units) == model.run()
  expect outcome.moves == model.moves
}

fn downgrades_until(world: World, last: Int) -> List<List<Int>> {
  moves = replay.replay(world.history(), world.policy, world.from, day_count - 1).moves
  names.map(
    name => (moves.get(name)?.downgrades else []).filter(day => day <= last).map(day => Int(day))
  )
}

test "what happens from a day on changes no decision up to that day" (seed: u64, other_seed: u64) {
  (world, other, cut) = (world_of(seed), world_of(other_seed), Int(seed % day_count))
  var changed = copy world
  for person, edit edits in changed.edits {
    edits.retain(it => it.day < cut)
    edits.extend(other.edits[person].filter(it => it.day >= max(cut, world.since[person])))

    // Earlier edits that are still unknown on that day might never come to light.
    for edit unknown in edits {
      if unknown.known_on > cut { unknown.known_on += 1000 }
    }
  }

  expect downgrades_until(changed, cut) == downgrades_until(world, cut)
}

test "what's recorded about absences after a day changes nothing in a replay up to that day" (
  seed: u64,
  other_seed: u64,
) {
  (world, cut) = (world_with_absences(seed), 15 + Int(seed % (day_count - 15)))
  var changed = copy world, rng = random.new(other_seed)
  for person, edit changes in changed.absences {
    changes.retain(it => it.0 <= cut)
    for day in cut + 1..cut + 1 + rng.below(4) {
      changes.push((day, draw_absence(edit rng, world.since[person], rng.below(day), none)))
    }
  }

  expect downgrades_until(changed, cut) == downgrades_until(world, cut)
  outcomes = [world, changed].map(it => replay.replay(it.history(), it.policy, it.from, cut))
  expect outcomes[0].moves == outcomes[1].moves
    and outcomes[0].costs.bills == outcomes[1].costs.bills
}

test "someone who left before a replay's first period costs the same as if they had never joined" (
  seed: u64,
) {
  var world = world_with_absences(seed), rng = random.new(~seed)
  world.from += 25
  start = world.periods.last_where(it => it.start <= world.from)?.start else panic("one does")

  // Davi has no edits and no library, but may have had leave before.
  world.edits[3] = []
  for edit handovers in world.libraries {
    for edit handover in handovers { handover.1.retain(it => it != 3) }
  }

  var without = copy world
  without.since[3] = day_count
  without.absences[3] = []

  known_on = rng.below(world.from)
  world.since[3] = 0
  world.absences[3].retain(it => it.0 < known_on)
  world.absences[3].push((known_on, Absence { from: 1 + rng.below(start - 1) }))

  outcomes =
    [world, without].map(it => replay.replay(it.history(), it.policy, it.from, day_count - 1))
  expect outcomes[0].costs.bills == outcomes[1].costs.bills
    and outcomes[0].moves == outcomes[1].moves
}

test "nobody is locked out on the day that they're due back" (seed: u64) {
  world = world_with_absences(seed)
  (model, outcome) =
    (Model { world }, replay.replay(world.history(), world.policy, world.from, day_count - 1))
  for person, id in names {
    for day in outcome.moves.get(id)?.lockouts else [] {
      expect not model.replayed_returns(day).has(person)
    }
  }
}

test "reclaiming never costs more than keeping every license" (seed: u64) {
  world = world_of(seed)
  kept = replay.replay(world.history(), Policy { reclaim: :nobody }, world.from, day_count - 1)
  reclaimed = replay.replay(world.history(), world.policy, world.from, day_count - 1)
  expect kept.moves.is_empty() and reclaimed.costs.total <= kept.costs.total
}
