// Plays the model's generated worlds on the real server, a day at a time, so that each fact has to
// get from a request, through the store, to a decision and into a reply.
import json { Json }
import random
import time { Date }
import server/scenarios { power_loss, start, wait }
import ./absence { Absence }
import ./contract { Contract, Money, Terms }
import ./known { Edit }
import ./model/model { Model, is_in_the_way }
import ./model/worlds { World, day_count, draw_absence, names, world_of }
import ./policy { Policy }
import ./pool { PersonId }
import ./steps {
  FeedItem, add_editors, events, licenses, load, put_contract, put_policy, team, try_library,
  try_replay, with_key, with_server,
}

// Day 0 is 2027-03-01, when a scene starts.
fn date(day: Int) -> Date { Date.from_day_number(20_878 + day) }

data Row { person: Int, day: Int, known_on: Int? = none }

type Step =
  | set_up  // Loads the contract and the first policy.
  | midnight
  | hand_over(library: Int, since: Int, people: List<Int>)
  | load(through: Int, rows: List<Row>)
  | join(person: Int)
  | come_to_edit(person: Int)  // A viewer finds that they're locked out, and asks.
  | ask(person: Int)
  | hand_back(person: Int)
  | change_policy(Policy)
  | power_cut
  | record_absence(person: Int, known_on: Int, absence: Absence?)

data Story { world: World, contract: Contract, days: List<List<Step>> = [] }

// Gives a world a contract, whose terms may each last for several of its periods.
fn Story.new(take world: World, edit rng: random.Rng) -> Story {
  var contract = Contract { billing_dates: [date(0)], terms: [] }
  for edit period in world.periods {
    is_renewal = period.start == 0 or rng.below(3) == 0
    if is_renewal {
      contract.terms.push(Terms {
        from: date(period.start),
        price: period.price,
        minimum_licenses: period.minimum,
        reduces_only_at_renewal: rng.below(2) == 0,
      })
    }

    terms = contract.terms[contract.terms.size - 1]
    period.price = terms.price
    period.minimum = terms.minimum_licenses
    period.may_reduce = is_renewal or not terms.reduces_only_at_renewal
    contract.billing_dates.push(date(period.end))
  }

  Story { world, contract }
}

// Everything happens as a replay supposes. Libraries are recorded as they change, and a load, on
// whichever mornings there is one, has all of the activity up to the day before. None follows a
// handover or a midnight that brings someone back, since a replay makes all of a day's downgrades
// before that.
fn tidy_story(seed: u64, has_absences: Bool = false) -> Story {
  var rng = random.new(~seed), story = Story(world_of(seed), edit rng), loaded_on = 0
  (world, load_rarity) = (copy story.world, 1 + rng.below(5))
  var live = Live(story)
  for today in 0..=day_count {
    var steps: List<Step> = if today == 0 { [:set_up] } else { [:midnight] }
    for library, handovers in world.libraries {
      (_, people) = handovers.first_where(it => it.0 == today) else continue
      steps.push(:hand_over(library, today, people.filter(it => world.since[it] < today)))
    }

    for person in 0..4 {
      if has_absences
          and plan_absence(edit rng, world, person, live.model.absence(person, today), today)
            is some(absence) {
        steps.push(:record_absence(person, today, absence))
      }
    }

    (editors, followed) = (live.model.editors(), steps.size)
    for step in steps { live.follow(step) }
    is_someone_back = live.model.editors() > editors
    if today == 0 or today == day_count or (rng.below(load_rarity) == 0 and not is_someone_back) {
      var rows = List<Row>()
      for person, edits in world.edits {
        for it in edits {
          if loaded_on <= it.day < today { rows.push(Row { person, day: it.day }) }
        }
      }

      steps.push(:load(today - 1, rows))
      loaded_on = today
    }

    for person, edits in world.edits {
      if world.since[person] == today { steps.push(:join(person)) }
      if edits.any(it => it.day == today) { steps.push(:come_to_edit(person)) }
    }

    for step in steps[followed..] { live.follow(step) }
    story.days.push(steps)
  }

  story
}

// Now and then, plans an absence for someone whose last one is over. No library changes hands
// during it, since midnight would act for the old maintainers, and a replay only for the new.
fn plan_absence(
  edit rng: random.Rng,
  world: World,
  person: Int,
  last: Absence?,
  today: Int,
) -> Absence? {
  if world.since[person] >= today or rng.below(5) > 0 { return none }
  if last is some(it) and (it.back_on else today) >= today { return none }
  from = today + 1 + rng.below(5)
  back_on = if rng.below(5) == 0 { none } else { some(from + 1 + rng.below(15)) }
  handovers = world.libraries.flat_map(library => library.map(it => it.0))
  if handovers.any(day => from <= day <= (back_on else day_count)) { return none }
  Absence { from, back_on }
}

// The service starts with some history behind it, and the team is careless. Edits are loaded late,
// twice or on their own day, with or without `known_on`, exports overlap, and handovers are
// backdated. In most stories there are absences, which are changed and backdated too. In half,
// people hand back their licenses.
fn untidy_story(seed: u64) -> Story {
  var rng = random.new(~seed), story = Story(world_of(seed), edit rng)
  (world, first_day, load_rarity) =
    (copy story.world, rng.below(2) * rng.below(30), 1 + rng.below(4))
  (has_absences, has_hand_backs) = (rng.below(4) > 0, rng.below(2) == 0)
  var unsent = copy world.edits, standing: List<Absence?> = [none, none, none, none]
  for edit edits in unsent {
    for edit it in edits {
      // Some of the history is mislaid, and turns up in the first weeks.
      if it.day < first_day and rng.below(2) == 0 { it.known_on = first_day + rng.below(20) }
    }
  }

  for today in 0..=day_count {
    var steps: List<Step> = if today == 0 { [] } else { [:midnight] }
    if today < first_day {
      story.days.push(steps)
      continue
    }

    if today == first_day { steps.push(:set_up) }
    joined = [0, 1, 2, 3].filter(it => world.since[it] <= today)
    for person in joined {
      if max(world.since[person], first_day) == today { steps.push(:join(person)) }
      if rng.below(30) == 0 { steps.push(:ask(person)) }
    }

    if today == first_day or today == day_count or rng.below(load_rarity) == 0 {
      var rows = List<Row>()
      for person, edit edits in unsent {
        for it in edits {
          if it.known_on > today and not (it.day <= today and rng.below(4) == 0) { continue }
          known_on = if rng.below(2) == 0 { some(min(it.known_on, today)) } else { none }
          rows.push(Row { person, day: it.day, known_on })
        }

        edits.retain(it => it.known_on > today)
        for it in world.edits[person] {
          if it.day < today and rng.below(10) == 0 { rows.push(Row { person, day: it.day }) }
        }
      }

      days_behind = if today == first_day or today == day_count {
        0
      } else {
        rng.below(2) * rng.below(6)
      }

      steps.push(:load(today - 1 - days_behind, rows))
    }

    if rng.below(8) == 0 {
      since = today - rng.below(2) * rng.below(20)
      steps.push(:hand_over(rng.below(3), since, joined.filter(_ => rng.below(3) == 0)))
    }

    for person in joined {
      is_due_back = standing[person]?.back_on is some(back_on) and back_on == today
      if has_absences and rng.below(if is_due_back { 3 } else { 15 }) == 0 {
        absence = draw_absence(edit rng, world.since[person], today, standing[person])
        known_on = today - rng.below(2) * rng.below(12)
        steps.push(:record_absence(person, known_on, absence))
        if is_in_the_way(standing[person], absence, known_on) {
          // That's refused. The team gives up, or cancels and tries again.
          if rng.below(3) == 0 { continue }
          steps.push(:record_absence(person, known_on, none))
          steps.push(:record_absence(person, known_on, absence))
        }

        standing[person] = absence
      }
    }

    if rng.below(40) == 0 {
      steps.push(:change_policy(world_of(u64(rng.below(1000))).policy))
    }

    if rng.below(40) == 0 { steps.push(:power_cut) }
    if has_hand_backs and today > first_day { add_hand_backs(edit steps, edit rng, world, today) }
    story.days.push(steps)
  }

  story
}

// Someone may hand back at any time of day, and is likeliest to on a day that they edit. That edit
// may then be loaded by itself, in a file that vouches for no more days.
fn add_hand_backs(edit steps: List<Step>, edit rng: random.Rng, world: World, today: Int) {
  for person, edits in world.edits {
    has_edited = edits.any(it => it.day == today)
    if today <= world.since[person] or rng.below(if has_edited { 2 } else { 15 }) > 0 { continue }
    steps.insert(1 + rng.below(steps.size), :hand_back(person))
    if has_edited and rng.below(2) == 0 { steps.push(:load(-1, [Row { person, day: today }])) }
  }
}

data PersonView {
  id: Text,
  role: Text,
  idle_days: Int,
  is_only_editor: Bool,
  is_away: Bool,
  downgrade_on: Text?,
}

data People is Json { people: List<PersonView> }

fn people() -> List<PersonView> { json.decode<People>(team().get("/people").body).people }

data LibraryView { needs_cover: Bool }
data Libraries is Json { libraries: List<LibraryView> }

fn is_viewer(person: Int) -> Bool {
  people().any(it => it.id == names[person] and it.role == "viewer")
}

fn Story.play(self, step: Step, is_refused: Bool = false) {
  match step {
    :set_up => {
      put_contract(json.encode(@contract))
      put_policy(json.encode(@world.policy))
    }
    :midnight => wait(24h, jumps: 2)
    :hand_over(library, since, people) => {
      maintainers: List<Text> = people.map(it => "{names[it]}")
      reply = try_library("library-{library}", maintainers, "{date(since)}")
      expect reply.status() == if is_refused { 409 } else { 204 }
    }
    :load(through, rows) => {
      var file = "person,date,known_on\n"
      for row in rows {
        known_on = row.known_on.map(day => "{date(day)}") else ""
        file += "{names[row.person]},{date(row.day)},{known_on}\n"
      }

      expect team().post("/activity?through={date(through)}", file, :text).status() == 200
    }
    :join(person) => add_editors("{date(@world.since[person])}", [names[person]])
    :come_to_edit(person) => if is_viewer(person) { @play(:ask(person)) }
    :ask(person) => expect team().post("/people/{names[person]}/license", "").status() == 200
    :hand_back(person) => {
      // Whoever can't see themselves, as a leaver can't, is refused in the same way.
      client = with_key(names[person])
      me = client.get("/me")
      is_needed = me.status() == 200 and me.json_at("is_only_editor") == "true"
      expect client.delete("/me/license").status() == if is_needed { 409 } else { me.status() }
    }
    :change_policy(policy) => put_policy(json.encode(policy))
    :power_cut => {
      power_loss()
      start([])
    }
    :record_absence(person, known_on, absence) => {
      path = "/people/{names[person]}/absence"
      reply = if absence is some(it) {
        body = json.object().put("from", date(it.from)).put("known_on", date(known_on))
        team().put(path, body.put("back_on", it.back_on.map(day => date(day))).finish())
      } else {
        team().delete("{path}?known_on={date(known_on)}")
      }

      expect reply.status() == if is_refused { 409 } else { 204 }
    }
  }
}

data BillView { from: Date, to: Date, license_days: Int, amount: Money }
data Summary { cost: Money, downgrades: Int, lockouts: Int, bills: List<BillView> }
data Affected { id: Text, downgraded_on: List<Text>, locked_out_on: List<Text> }

data Comparison is Json {
  activity_from: Date?,
  saved_against_current: Money,
  saved_against_no_reclaiming: Money,
  proposed: Summary,
  current: Summary,
  no_reclaiming: Summary,
  people: List<Affected>,
}

// Returns who was downgraded and locked out, and when.
fn compare_replay_with_live(story: Story) -> List<Affected> {
  var paid = List<Int>(), lockouts = List<(PersonId, Int)>()
  for today, steps in story.days {
    for step in steps {
      if step is :come_to_edit(person) and is_viewer(person) {
        lockouts.push((names[person], today))
      }

      story.play(step)
    }

    paid.push(licenses().0)
  }

  replayed = json.decode<Comparison>(try_replay(json.encode(story.world.policy)).body)
  expect replayed.current.bills.map(bill => bill.license_days)
    == story.world.periods.map(it => paid[it.start..min(it.end, day_count)].sum())

  feed = events(0).filter(it => it.date != "{date(day_count)}")
  live = names.map(id => Affected {
    id,
    downgraded_on: dates_of(feed, "downgraded", id),
    locked_out_on: lockouts.filter(it => it.0 == id).map(it => "{date(it.1)}"),
  })

  expect replayed.people == live.filter(it => not it.downgraded_on.is_empty())
  live
}

fn dates_of(feed: [FeedItem], kind: Str, person: Text) -> List<Text> {
  feed.filter(it => it.kind == kind and it.person == person).map(it => copy it.date)
}

test "a replay of the policy in force matches what the live service did" (seed: u64)
    with scenarios {
  set_time_limit(5m)
  with_server(() => { _ = compare_replay_with_live(tidy_story(seed)) })
}

test "a replay matches the live service when absences are recorded ahead" (seed: u64)
    with scenarios {
  set_time_limit(5m)
  with_server(() => {
    _ = compare_replay_with_live(tidy_story(seed, has_absences: true))
  })
}

// The tests above would also pass if nothing ever happened in their stories.
test "a replay matches the live service through many downgrades and lockouts" with scenarios {
  story = tidy_story(8)
  expect story.world.libraries.size == 2
  with_server(() => {
    live = compare_replay_with_live(story)
    expect live.sum(it => it.downgraded_on.size) > 3 and live.sum(it => it.locked_out_on.size) > 3
  })
}

// The plain model, as a live service. Its world has only what the team has sent so far.
data Live {
  model: Model,
  is_set_up: Bool = false,
  joined: List<Int> = [],
  first_notice: Int? = none,
}

fn Live.new(story: Story) -> Live {
  world = World { ..story.world, edits: [[], [], [], []], libraries: [[], [], []], loads: [] }
  Live { model: Model { world } }
}

fn Live.due_back(self) -> List<Int> { @model.due_back(@model.today, known_on: @model.today) }

// Whenever the policy is applied on someone's day back, they end up with a license.
fn Live.review(edit self, at_work: [Int] = []) { @model.review(@due_back(), at_work) }

fn Live.refuses(self, step: Step) -> Bool {
  match step {
    :record_absence(person, known_on, absence) => {
      is_in_the_way(@model.absence(person, @model.today), absence, known_on)
    }
    :hand_over(library, since, people) => {
      // Other people can't be backdated to a day that today's maintainers aren't on record for.
      handovers = @model.world.libraries[library]
      current = Set.of(handovers.last()?.1 else return false)
      Set.of(people) != current and any day in since..@model.today {
        handovers.last_where(it => it.0 <= day).map(it => Set.of(it.1)) != some(current)
      }
    }
    else => false
  }
}

fn Live.follow(edit self, step: Step) {
  if @refuses(step) { return }
  match step {
    :set_up => {
      @is_set_up = true
      for period in copy @model.world.periods {
        if period.start <= @model.today { @model.licenses = period.minimum }
      }
    }
    :midnight => {
      @model.today += 1
      for period in copy @model.world.periods {
        if @is_set_up and period.start == @model.today { @model.start_period(period) }
      }

      @review()
    }
    :hand_over(library, since, people) => {
      @model.world.libraries[library].retain(it => it.0 < since)
      @model.world.libraries[library].push((since, people))
      @review()
    }
    :load(through, rows) => @load(through, rows)
    :join(person) => {
      @joined.push(person)
      @model.give_license(person)
      @model.idle_from[person] = 0  // Being loaded isn't a sign of life.
    }
    :come_to_edit(person) => if not @model.is_editor[person] { @model.ask(person) }
    :ask(person) => @model.ask(person)
    :hand_back(person) => @model.hand_back(person)
    :change_policy(policy) => {
      @model.world.policy = policy
      @review()
    }
    :power_cut => {}
    :record_absence(person, known_on, absence) => {
      were_due = @due_back()
      @model.world.absences[person].retain(it => it.0 < known_on)
      @model.world.absences[person].push((known_on, absence))
      @model.review(were_due + @due_back())
    }
  }

  if @first_notice is none and @model.notice.any(it => it is not none) {
    @first_notice = @model.today
  }
}

fn Live.load(edit self, through: Int, rows: [Row]) {
  today = @model.today
  @model.world.loads.push((today, max(through, @model.world.loads.last()?.1 else through)))
  stored = copy @model.world.edits
  for row in rows {
    if row.known_on is none and stored[row.person].any(it => it.day == row.day) { continue }
    is_history = row.day < @model.world.loads[0].0 and today <= (@first_notice else today)
    known_on = max(row.known_on else if is_history { 0 } else { today }, row.day + 1)
    edit edits = @model.world.edits[row.person]
    if edits.any(it => it.day == row.day and it.known_on <= known_on) { continue }
    edits.retain(it => it.day != row.day)
    edits.push(Edit { day: row.day, known_on })
  }

  at_work = rows
    .filter(row => row.day == today and @model.handed_back_on[row.person] != some(today))
    .map(row => row.person)
  for person in at_work {
    if @model.is_editor[person] { @model.ask(person) }
  }

  @review(at_work)
  for person in at_work { @model.ask(person) }
}

fn Live.people(self) -> List<PersonView> {
  @joined.sorted().map(person => {
    is_editor = @model.is_editor[person]
    PersonView {
      id: names[person],
      role: if is_editor { "editor" } else { "viewer" },
      idle_days: @model.idle_days(person),
      is_only_editor: @model.is_only_editor(person),
      is_away: @model.is_away(person),
      downgrade_on: if is_editor { @model.notice[person].map(it => "{date(it.1)}") } else { none },
    }
  })
}

// What the team would make of the feed alone, since that's how notices and changes reach people.
fn expect_feed_to_tell(people: [PersonView], paid: Int) {
  feed = events(0)
  for person in people {
    last = feed.last_where(it => it.person == person.id) else panic("joining is published")
    expect (last.kind == "downgraded") == (person.role == "viewer")
    expect last.due == person.downgrade_on
  }

  // Someone who is imported may have brought a license, which the feed doesn't count.
  bought = feed.count(it => it.license == "bought") + feed.sum(it => it.by else 0)
  expect bought <= paid <= bought + feed.count(it => it.kind == "imported")
}

test "the live service agrees with the plain model every day" (seed: u64) with scenarios {
  set_time_limit(5m)
  story = untidy_story(seed)
  with_server(() => {
    var live = Live(story)
    for steps in story.days {
      for step in steps {
        story.play(step, live.refuses(step))
        live.follow(step)
      }

      (views, paid) = (live.people(), live.model.licenses)
      expect people() == views
      expect licenses() == (paid, paid - live.model.editors())
      expect_feed_to_tell(views, paid)
      expect json.decode<Libraries>(team().get("/libraries").body).libraries
          .map(it => it.needs_cover)
        == live.model.libraries()
          .map(all => not all.is_empty() and all.all(it => live.model.is_away(it)))
    }
  })
}

// Checks one policy's part of a reply. Returns its cost in cents, and whom it affects.
fn expect_as_modeled(summary: Summary, world: World, policy: Policy) -> (Int, List<Affected>) {
  var model = Model { world: World { ..world, policy } }
  bills = model.run()
  billed = world.periods.filter(it => it.end > world.from)
  expect summary.bills.map(bill => bill.amount.units) == bills and summary.cost.units == bills.sum()
  expect summary.bills.map(bill => (bill.from, bill.to))
    == billed.map(it => (date(max(it.start, world.from)), date(min(it.end, day_count) - 1)))

  affected = names.filter(id => model.moves.has(id)).map(id => Affected {
    id,
    downgraded_on: model.moves[id].downgrades.map(day => "{date(day)}"),
    locked_out_on: model.moves[id].lockouts.map(day => "{date(day)}"),
  })

  expect summary.downgrades == affected.sum(it => it.downgraded_on.size)
  expect summary.lockouts == affected.sum(it => it.locked_out_on.size)
  (bills.sum(), affected)
}

test "a replay of what the team sent agrees with the plain model" (seed: u64, policy_seed: u64)
    with scenarios {
  set_time_limit(5m)
  (story, policy) = (untidy_story(seed), world_of(policy_seed).policy)
  with_server(() => {
    var live = Live(story)
    for step in story.days.flat_map(steps => copy steps) {
      story.play(step, live.refuses(step))
      live.follow(step)
    }

    // By the later start, some people have left.
    for from in [story.world.from, story.world.from + 35] {
      sent = World { ..live.model.world, from }
      reply =
        json.decode<Comparison>(try_replay(json.encode(policy), from: "{date(sent.from)}").body)
      (proposed, affected) = expect_as_modeled(reply.proposed, sent, policy)
      (current, _) = expect_as_modeled(reply.current, sent, sent.policy)
      (no_reclaiming, _) = expect_as_modeled(reply.no_reclaiming, sent, Policy { reclaim: :nobody })
      expect reply.people == affected
      expect reply.activity_from
        == sent.edits.flat_map(edits => edits.map(it => date(it.day))).min()
      expect reply.saved_against_current.units == current - proposed
      expect reply.saved_against_no_reclaiming.units == no_reclaiming - proposed
    }
  })
}
