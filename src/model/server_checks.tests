// Plays stories on the server. Its replay has to match what it did live, and both have to agree
// with the model.
import json { Json }
import time { Date }
import server/scenarios
import /src/contract { Money }
import /src/policy { Policy }
import /src/pool { PersonId }
import /src/steps { FeedItem, events, licenses, team, try_replay, with_server }
import ./model { Live, Model }
import ./playing { PersonView, is_viewer, people, play }
import ./stories { Story, date, tidy_story, untidy_story }
import ./worlds { World, day_count, names, world_of }

data BillView { from: Date, to: Date, license_days: Int, amount: Money }
data Summary { cost: Money, downgrades: Int, lockouts: Int, bills: List<BillView> }
data Affected { id: Text, downgraded_on: List<Text>, locked_out_on: List<Text> }

data Comparison is Json {
  activity_from: Date?,
  saved_against_current: Money,
  saved_against_no_reclaiming: Money,
  proposed: Summary,
  current: Summary,
  no_reclaiming: Summary,
  people: List<Affected>,
}

// Returns who was downgraded and locked out, and when.
fn compare_replay_with_live(story: Story) -> List<Affected> {
  var paid = List<Int>(), lockouts = List<(PersonId, Int)>()
  for today, steps in story.days {
    for step in steps {
      if step is :come_to_edit(person) and is_viewer(person) {
        lockouts.push((names[person], today))
      }

      play(story, step)
    }

    paid.push(licenses().0)
  }

  replayed = json.decode<Comparison>(try_replay(json.encode(story.world.policy)).body)
  expect replayed.current.bills.map(bill => bill.license_days)
    == story.world.periods.map(it => paid[it.start..min(it.end, day_count)].sum())

  feed = events(0).filter(it => it.date != "{date(day_count)}")
  live = names.map(id => Affected {
    id,
    downgraded_on: dates_of(feed, "downgraded", id),
    locked_out_on: lockouts.filter(it => it.0 == id).map(it => "{date(it.1)}"),
  })

  expect replayed.people == live.filter(it => not it.downgraded_on.is_empty())
  live
}

fn dates_of(feed: [FeedItem], kind: Str, person: Text) -> List<Text> {
  feed.filter(it => it.kind == kind and it.person == person).map(it => copy it.date)
}

test "a replay of the policy in force matches what the live service did" (seed: u64)
    with scenarios {
  set_time_limit(5m)
  with_server(() => { _ = compare_replay_with_live(tidy_story(seed)) })
}

test "a replay matches the live service when absences are recorded ahead" (seed: u64)
    with scenarios {
  set_time_limit(5m)
  with_server(() => {
    _ = compare_replay_with_live(tidy_story(seed, has_absences: true))
  })
}

// The tests above would also pass if nothing ever happened in their stories.
test "a replay matches the live service through many downgrades and lockouts" with scenarios {
  story = tidy_story(8)
  expect story.world.libraries.size == 2
  with_server(() => {
    live = compare_replay_with_live(story)
    expect live.sum(it => it.downgraded_on.size) > 3 and live.sum(it => it.locked_out_on.size) > 3
  })
}

data LibraryView { needs_cover: Bool }
data Libraries is Json { libraries: List<LibraryView> }

fn people_in(live: Live) -> List<PersonView> {
  live.joined.sorted().map(person => {
    is_editor = live.model.is_editor[person]
    PersonView {
      id: names[person],
      role: if is_editor { "editor" } else { "viewer" },
      idle_days: live.model.idle_days(person),
      is_only_editor: live.model.is_only_editor(person),
      is_away: live.model.is_away(person),
      downgrade_on: if is_editor {
        live.model.notice[person].map(it => "{date(it.1)}")
      } else {
        none
      },
    }
  })
}

// What the team would make of the feed alone, since that's how notices and changes reach people.
fn expect_feed_to_tell(people: [PersonView], paid: Int) {
  feed = events(0)
  for person in people {
    last = feed.last_where(it => it.person == person.id) else panic("joining is published")
    expect (last.kind == "downgraded") == (person.role == "viewer")
    expect last.due == person.downgrade_on
  }

  // Someone who is imported may have brought a license, which the feed doesn't count.
  bought = feed.count(it => it.license == "bought") + feed.sum(it => it.by else 0)
  expect bought <= paid <= bought + feed.count(it => it.kind == "imported")
}

test "the live service agrees with the plain model every day" (seed: u64) with scenarios {
  set_time_limit(5m)
  story = untidy_story(seed)
  with_server(() => {
    var live = Live(story)
    for steps in story.days {
      for step in steps {
        play(story, step, live.refuses(step))
        live.follow(step)
      }

      (views, paid) = (people_in(live), live.model.licenses)
      expect people() == views
      expect licenses() == (paid, paid - live.model.editors())
      expect_feed_to_tell(views, paid)
      expect json.decode<Libraries>(team().get("/libraries").body).libraries
          .map(it => it.needs_cover)
        == live.model.libraries()
          .map(all => not all.is_empty() and all.all(it => live.model.is_away(it)))
    }
  })
}

// Checks one policy's part of a reply. Returns its cost in cents, and whom it affects.
fn expect_as_modeled(summary: Summary, world: World, policy: Policy) -> (Int, List<Affected>) {
  var model = Model { world: World { ..world, policy } }
  bills = model.run()
  billed = world.periods.filter(it => it.end > world.from)
  expect summary.bills.map(bill => bill.amount.units) == bills and summary.cost.units == bills.sum()
  expect summary.bills.map(bill => (bill.from, bill.to))
    == billed.map(it => (date(max(it.start, world.from)), date(min(it.end, day_count) - 1)))

  affected = names.filter(id => model.moves.has(id)).map(id => Affected {
    id,
    downgraded_on: model.moves[id].downgrades.map(day => "{date(day)}"),
    locked_out_on: model.moves[id].lockouts.map(day => "{date(day)}"),
  })

  expect summary.downgrades == affected.sum(it => it.downgraded_on.size)
  expect summary.lockouts == affected.sum(it => it.locked_out_on.size)
  (bills.sum(), affected)
}

test "a replay of what the team sent agrees with the plain model" (seed: u64, policy_seed: u64)
    with scenarios {
  set_time_limit(5m)
  (story, policy) = (untidy_story(seed), world_of(policy_seed).policy)
  with_server(() => {
    var live = Live(story)
    for step in story.days.flat_map(steps => copy steps) {
      play(story, step, live.refuses(step))
      live.follow(step)
    }

    // By the later start, some people have left.
    for from in [story.world.from, story.world.from + 35] {
      sent = World { ..live.model.world, from }
      reply =
        json.decode<Comparison>(try_replay(json.encode(policy), from: "{date(sent.from)}").body)
      (proposed, affected) = expect_as_modeled(reply.proposed, sent, policy)
      (current, _) = expect_as_modeled(reply.current, sent, sent.policy)
      (no_reclaiming, _) = expect_as_modeled(reply.no_reclaiming, sent, Policy { reclaim: :nobody })
      expect reply.people == affected
      expect reply.activity_from
        == sent.edits.flat_map(edits => edits.map(it => date(it.day))).min()
      expect reply.saved_against_current.units == current - proposed
      expect reply.saved_against_no_reclaiming.units == no_reclaiming - proposed
    }
  })
}
