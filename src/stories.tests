// Plays the model's generated worlds on the real server, a day at a time, so that each fact has to
// get from a request, through the store, to a decision and into a reply.
import json { Json }
import random
import time { Date }
import server/scenarios { wait }
import ./contract { Contract, Terms }
import ./model { World, day_count, names, world_of }
import ./steps {
  FeedItem, add_people, events, licenses, set_library, set_policy, team, try_policy, with_server,
}

// Day 0 is 2027-03-01, when a scene starts.
fn date(day: Int) -> Date { Date.from_day_number(20_878 + day) }

data Row { person: Int, day: Int }

type Step =
  | midnight
  | hand_over(library: Int, since: Int, people: List<Int>)
  | load(through: Int, rows: List<Row>)
  | join(person: Int)
  | come_to_edit(person: Int)  // A viewer finds that they're locked out, and asks.

data Story { world: World, contract: Contract, days: List<List<Step>> = [] }

// Gives a world a contract, whose terms may each last for several of its periods.
fn Story.new(take world: World, edit rng: random.Rng) -> Story {
  var contract = Contract { billing_dates: [date(0)], terms: [] }
  for edit period in world.periods {
    is_renewal = period.start == 0 or rng.below(3) == 0
    if is_renewal {
      contract.terms.push(Terms {
        from: date(period.start),
        price: period.price,
        minimum_licenses: period.minimum,
        reduces_only_at_renewal: rng.below(2) == 0,
      })
    }

    terms = contract.terms[contract.terms.size - 1]
    period.price = terms.price
    period.minimum = terms.minimum_licenses
    period.may_reduce = is_renewal or not terms.reduces_only_at_renewal
    contract.billing_dates.push(date(period.end))
  }

  Story { world, contract }
}

// Everything happens as a replay supposes. Libraries are recorded as they change, and a load, on
// whichever mornings there is one, has all of the activity up to the day before.
fn tidy_story(seed: u64) -> Story {
  var rng = random.new(~seed), story = Story(world_of(seed), edit rng), loaded_on = 0
  (world, load_rarity) = (copy story.world, 1 + rng.below(5))
  for today in 0..=day_count {
    var steps: List<Step> = if today == 0 { [] } else { [:midnight] }
    for library, handovers in world.libraries {
      (_, people) = handovers.first_where(it => it.0 == today) else continue
      steps.push(:hand_over(library, today, people.filter(it => world.since[it] < today)))
    }

    if today == 0 or today == day_count or rng.below(load_rarity) == 0 {
      var rows = List<Row>()
      for person, edits in world.edits {
        for it in edits {
          if loaded_on <= it.day < today { rows.push(Row { person, day: it.day }) }
        }
      }

      steps.push(:load(today - 1, rows))
      loaded_on = today
    }

    for person, edits in world.edits {
      if world.since[person] == today { steps.push(:join(person)) }
      if edits.any(it => it.day == today) { steps.push(:come_to_edit(person)) }
    }

    story.days.push(steps)
  }

  story
}

data PersonView { id: Text, role: Text }
data People is Json { people: List<PersonView> }

fn people() -> List<PersonView> { json.decode<People>(team().get("/people").body).people }

fn Story.set_up(self) {
  expect team().put("/contract", json.encode(@contract)).status() == 204
  set_policy(json.encode(@world.policy))
}

fn Story.play(self, step: Step) {
  match step {
    :midnight => wait(24h, jumps: 2)
    :hand_over(library, since, people) => {
      maintainers: List<Text> = people.map(it => "{names[it]}")
      expect set_library("library-{library}", maintainers, "{date(since)}").status() == 204
    }
    :load(through, rows) => {
      lines = rows.map(row => "{names[row.person]},{date(row.day)}\n").join("")
      reply = team().post("/activity?through={date(through)}", "person,date\n{lines}", :text)
      expect reply.status() == 200
    }
    :join(person) => add_people("{date(@world.since[person])}", [names[person]])
    :come_to_edit(person) => if people().any(it => it.id == names[person] and it.role == "viewer") {
      expect team().post("/people/{names[person]}/license", "").status() == 200
    }
  }
}

data BillView { license_days: Int }
data Summary { bills: List<BillView> }
data Affected { id: Text, downgraded_on: List<Text>, locked_out_on: List<Text> }
data Comparison is Json { current: Summary, people: List<Affected> }

// Returns who was downgraded and locked out, and when.
fn compare_replay_with_live(story: Story) -> List<Affected> {
  story.set_up()
  var paid = List<Int>()
  for steps in story.days {
    for step in steps { story.play(step) }
    paid.push(licenses().0)
  }

  replayed = json.decode<Comparison>(try_policy(json.encode(story.world.policy)).body)
  expect replayed.current.bills.map(bill => bill.license_days)
    == story.world.periods.map(it => paid[it.start..min(it.end, day_count)].sum())

  feed = events(0).filter(it => it.date != "{date(day_count)}")
  live = names.map(id => Affected {
    id,
    downgraded_on: dates_of(feed, "downgraded", id),
    locked_out_on: dates_of(feed, "restored", id),
  })

  expect replayed.people == live.filter(it => not it.downgraded_on.is_empty())
  live
}

fn dates_of(feed: [FeedItem], kind: Str, person: Text) -> List<Text> {
  feed.filter(it => it.kind == kind and it.person == person).map(it => copy it.date)
}

test "a replay of the policy in force matches what the live service did" (seed: u64)
    with scenarios {
  set_time_limit(5m)
  with_server(() => { _ = compare_replay_with_live(tidy_story(seed)) })
}

// The test above would also pass if nothing ever happened in its stories.
test "a replay matches the live service through many downgrades and lockouts" with scenarios {
  story = tidy_story(8)
  expect story.world.libraries.size == 2
  with_server(() => {
    live = compare_replay_with_live(story)
    expect live.sum(it => it.downgraded_on.size) > 3 and live.sum(it => it.locked_out_on.size) > 3
  })
}
