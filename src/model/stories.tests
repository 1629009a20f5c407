// Draws stories. A story tells a world as the steps that the team and its people take each day.
import random
import time { Date }
import /src/absence { Absence }
import /src/contract { Contract, Terms }
import /src/policy { Policy }
import ./model { Live, is_in_the_way }
import ./worlds { World, day_count, draw_absence, world_of }

// Day 0 is 2027-03-01, when a scene starts.
pub fn date(day: Int) -> Date { Date.from_day_number(20_878 + day) }

pub data Row { person: Int, day: Int, known_on: Int? = none }

pub type Step =
  | set_up  // Loads the contract and the first policy.
  | midnight
  | hand_over(library: Int, since: Int, people: List<Int>)
  | load(through: Int, rows: List<Row>)
  | join(person: Int)
  | come_to_edit(person: Int)  // A viewer finds that they're locked out, and asks.
  | ask(person: Int)
  | hand_back(person: Int)
  | change_policy(Policy)
  | power_cut
  | record_absence(person: Int, known_on: Int, absence: Absence?)

pub data Story { world: World, contract: Contract, days: List<List<Step>> = [] }

// Gives a world a contract, whose terms may each last for several of its periods.
fn Story.new(take world: World, edit rng: random.Rng) -> Story {
  var contract = Contract { billing_dates: [date(0)], terms: [] }
  for edit period in world.periods {
    is_renewal = period.start == 0 or rng.below(3) == 0
    if is_renewal {
      contract.terms.push(Terms {
        from: date(period.start),
        price: period.price,
        minimum_licenses: period.minimum,
        reduces_only_at_renewal: rng.below(2) == 0,
      })
    }

    terms = contract.terms[contract.terms.size - 1]
    period.price = terms.price
    period.minimum = terms.minimum_licenses
    period.may_reduce = is_renewal or not terms.reduces_only_at_renewal
    contract.billing_dates.push(date(period.end))
  }

  Story { world, contract }
}

// Everything happens as a replay supposes. Libraries are recorded as they change, and a load, on
// whichever mornings there is one, has all of the activity up to the day before. None follows a
// handover or a midnight that brings someone back, since a replay makes all of a day's downgrades
// before that.
pub fn tidy_story(seed: u64, has_absences: Bool = false) -> Story {
  var rng = random.new(~seed), story = Story(world_of(seed), edit rng), loaded_on = 0
  (world, load_rarity) = (copy story.world, 1 + rng.below(5))
  var live = Live(story)
  for today in 0..=day_count {
    var steps: List<Step> = if today == 0 { [:set_up] } else { [:midnight] }
    for library, handovers in world.libraries {
      (_, people) = handovers.first_where(it => it.0 == today) else continue
      steps.push(:hand_over(library, today, people.filter(it => world.since[it] < today)))
    }

    for person in 0..4 {
      if has_absences
          and plan_absence(edit rng, world, person, live.model.absence(person, today), today)
            is some(absence) {
        steps.push(:record_absence(person, today, absence))
      }
    }

    (editors, followed) = (live.model.editors(), steps.size)
    for step in steps { live.follow(step) }
    is_someone_back = live.model.editors() > editors
    if today == 0 or today == day_count or (rng.below(load_rarity) == 0 and not is_someone_back) {
      var rows = List<Row>()
      for person, edits in world.edits {
        for it in edits {
          if loaded_on <= it.day < today { rows.push(Row { person, day: it.day }) }
        }
      }

      steps.push(:load(today - 1, rows))
      loaded_on = today
    }

    for person, edits in world.edits {
      if world.since[person] == today { steps.push(:join(person)) }
      if edits.any(it => it.day == today) { steps.push(:come_to_edit(person)) }
    }

    for step in steps[followed..] { live.follow(step) }
    story.days.push(steps)
  }

  story
}

// Now and then, plans an absence for someone whose last one is over. No library changes hands
// during it, since midnight would act for the old maintainers, and a replay only for the new.
fn plan_absence(
  edit rng: random.Rng,
  world: World,
  person: Int,
  last: Absence?,
  today: Int,
) -> Absence? {
  if world.since[person] >= today or rng.below(5) > 0 { return none }
  if last is some(it) and (it.back_on else today) >= today { return none }
  from = today + 1 + rng.below(5)
  back_on = if rng.below(5) == 0 { none } else { some(from + 1 + rng.below(15)) }
  handovers = world.libraries.flat_map(library => library.map(it => it.0))
  if handovers.any(day => from <= day <= (back_on else day_count)) { return none }
  Absence { from, back_on }
}

// The service starts with some history behind it, and the team is careless. Edits are loaded late,
// twice or on their own day, with or without `known_on`, exports overlap, and handovers are
// backdated. In most stories there are absences, which are changed and backdated too. In half,
// people hand back their licenses.
pub fn untidy_story(seed: u64) -> Story {
  var rng = random.new(~seed), story = Story(world_of(seed), edit rng)
  (world, first_day, load_rarity) =
    (copy story.world, rng.below(2) * rng.below(30), 1 + rng.below(4))
  (has_absences, has_hand_backs) = (rng.below(4) > 0, rng.below(2) == 0)
  var unsent = copy world.edits, standing: List<Absence?> = [none, none, none, none]
  for edit edits in unsent {
    for edit it in edits {
      // Some of the history is mislaid, and turns up in the first weeks.
      if it.day < first_day and rng.below(2) == 0 { it.known_on = first_day + rng.below(20) }
    }
  }

  for today in 0..=day_count {
    var steps: List<Step> = if today == 0 { [] } else { [:midnight] }
    if today < first_day {
      story.days.push(steps)
      continue
    }

    if today == first_day { steps.push(:set_up) }
    joined = [0, 1, 2, 3].filter(it => world.since[it] <= today)
    for person in joined {
      if max(world.since[person], first_day) == today { steps.push(:join(person)) }
      if rng.below(30) == 0 { steps.push(:ask(person)) }
    }

    if today == first_day or today == day_count or rng.below(load_rarity) == 0 {
      var rows = List<Row>()
      for person, edit edits in unsent {
        for it in edits {
          if it.known_on > today and not (it.day <= today and rng.below(4) == 0) { continue }
          known_on = if rng.below(2) == 0 { some(min(it.known_on, today)) } else { none }
          rows.push(Row { person, day: it.day, known_on })
        }

        edits.retain(it => it.known_on > today)
        for it in world.edits[person] {
          if it.day < today and rng.below(10) == 0 { rows.push(Row { person, day: it.day }) }
        }
      }

      days_behind = if today == first_day or today == day_count {
        0
      } else {
        rng.below(2) * rng.below(6)
      }

      steps.push(:load(today - 1 - days_behind, rows))
    }

    if rng.below(8) == 0 {
      since = today - rng.below(2) * rng.below(20)
      steps.push(:hand_over(rng.below(3), since, joined.filter(_ => rng.below(3) == 0)))
    }

    for person in joined {
      is_due_back = standing[person]?.back_on is some(back_on) and back_on == today
      if has_absences and rng.below(if is_due_back { 3 } else { 15 }) == 0 {
        absence = draw_absence(edit rng, world.since[person], today, standing[person])
        known_on = today - rng.below(2) * rng.below(12)
        steps.push(:record_absence(person, known_on, absence))
        if is_in_the_way(standing[person], absence, known_on) {
          // That's refused. The team gives up, or cancels and tries again.
          if rng.below(3) == 0 { continue }
          steps.push(:record_absence(person, known_on, none))
          steps.push(:record_absence(person, known_on, absence))
        }

        standing[person] = absence
      }
    }

    if rng.below(40) == 0 {
      steps.push(:change_policy(world_of(u64(rng.below(1000))).policy))
    }

    if rng.below(40) == 0 { steps.push(:power_cut) }
    if has_hand_backs and today > first_day { add_hand_backs(edit steps, edit rng, world, today) }
    story.days.push(steps)
  }

  story
}

// Someone may hand back at any time of day, and is likeliest to on a day that they edit. That edit
// may then be loaded by itself, in a file that vouches for no more days.
fn add_hand_backs(edit steps: List<Step>, edit rng: random.Rng, world: World, today: Int) {
  for person, edits in world.edits {
    has_edited = edits.any(it => it.day == today)
    if today <= world.since[person] or rng.below(if has_edited { 2 } else { 15 }) > 0 { continue }
    steps.insert(1 + rng.below(steps.size), :hand_back(person))
    if has_edited and rng.below(2) == 0 { steps.push(:load(-1, [Row { person, day: today }])) }
  }
}
