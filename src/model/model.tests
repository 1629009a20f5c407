// A slow, plain model, which is written from the words of README.md and NOTES.md, and calls none of
// the code's rules. It looks through all of history afresh for every decision. `Model` has
// the rules and runs a replay, and `Live` follows a story as the live service should.
import /src/absence { Absence }
import /src/contract { Period }
import /src/known { Edit }
import /src/pool { PersonId }
import /src/replay { Moves }
import ./stories { Row, Step, Story }
import ./worlds { World, day_count, names }

// Whether the team has to cancel the absence on record before it can record the new one.
pub fn is_in_the_way(standing: Absence?, new: Absence?, known_on: Int) -> Bool {
  (some(first), some(second)) = (standing, new) else return false
  back_on = first.back_on else return second.back_on is not none
  back_on > known_on
    and every day in first.from..back_on { not (second.from <= day < (second.back_on else 1000)) }
}

pub data Model {
  world: World,
  today: Int = 0,
  licenses: Int = 0,
  is_editor: List<Bool> = [false, false, false, false],
  notice: List<(Int, Int)?> = [none, none, none, none],   // given and due. A viewer keeps theirs.
  handed_back_on: List<Int?> = [none, none, none, none],  // for as long as they're a viewer
  idle_from: List<Int> = [0, 0, 0, 0],
  requests: List<(Int, Int)> = [],  // who asked for their license, and when
  moves: Map<PersonId, Moves> = Map(),
}

fn Model.known_days(self, person: Int) -> List<Int> {
  @world.edits[person].filter(it => it.known_on <= @today).map(it => Int(it.day))
}

fn Model.through(self) -> Int {
  loaded = @world.loads.filter(it => it.0 <= @today).map(it => it.1).max() else return @today - 1
  max(loaded, @world.loads[0].0 - 1)
}

pub fn Model.idle_days(self, person: Int) -> Int {
  first = [0, 1, 2, 3].flat_map(it => @known_days(it)).min() else return 0
  signs = @known_days(person) + [first, @world.since[person], @idle_from[person]]
  max(@through() - (signs.max() else panic("there are signs")), 0)
}

pub fn Model.absence(self, person: Int, day: Int) -> Absence? {
  @world.absences[person].last_where(it => it.0 <= day)?.1
}

pub fn Model.is_away(self, person: Int) -> Bool {
  absence = @absence(person, @today) else return false
  signs = @known_days(person) + @requests.filter(it => it.0 == person).map(it => it.1)
  absence.from <= @today < (absence.back_on else 1000) and signs.all(day => day < absence.from)
}

// Returns whose record, as it was on `known_on`, has them back on that day.
fn Model.due_back(self, day: Int, known_on: Int) -> List<Int> {
  [0, 1, 2, 3].filter(it => @absence(it, known_on)?.back_on is some(back_on) and back_on == day)
}

fn Model.should_go(self, person: Int, due: Int) -> Bool {
  if @is_too_idle(person) { return true }
  if not @is_away(person) { return false }
  back_on = @absence(person, @today)?.back_on else return true
  @world.policy.reclaim != :nobody and due < back_on
}

fn Model.is_too_idle(self, person: Int) -> Bool {
  (policy, idle, days) = (@world.policy, @idle_days(person), @known_days(person))
  if idle >= policy.stopped_after_days { return policy.reclaim != :nobody }
  last = days.max() else return false
  is_daily = days.count(day => day > last - policy.window_days) >= policy.daily_edit_days
  not is_daily and policy.reclaim == :stopped_and_monthly and idle >= policy.monthly_idle_days
}

pub fn Model.libraries(self) -> List<List<Int>> {
  @world.libraries.filter_map(handovers => handovers.last_where(it => it.0 <= @today)?.1)
}

pub fn Model.is_only_editor(self, person: Int) -> Bool {
  @libraries().any(people => Set.of(people.filter(it => @is_editor[it])).keys() == [person])
}

fn Model.is_needed(self, person: Int) -> Bool {
  @is_only_editor(person) or @libraries().any(people => {
    Set.of(people.filter(it => @is_editor[it] and not @is_away(it))).keys() == [person]
  })
}

fn Model.edited_in_notice(self, person: Int) -> Bool {
  @notice[person] is some((given, _)) and @known_days(person).any(day => day >= given)
}

fn Model.edited_after_handing_back(self, person: Int) -> Bool {
  @handed_back_on[person] is some(handed_on) and @known_days(person).any(day => day > handed_on)
}

pub fn Model.editors(self) -> Int { @is_editor.count(it => it) }

fn Model.give_license(edit self, person: Int) {
  if @editors() == @licenses { @licenses += 1 }
  @is_editor[person] = true
  @handed_back_on[person] = none
  @notice[person] = none
  @idle_from[person] = @today
}

fn Model.start_afresh(edit self, person: Int) {
  if not @is_editor[person] { @give_license(person) }
  @notice[person] = none
  @idle_from[person] = @today
}

fn Model.ask(edit self, person: Int) {
  @start_afresh(person)
  @requests.push((person, @today))
}

fn Model.hand_back(edit self, person: Int) {
  has_left = @absence(person, @today) is some(it) and it.back_on is none and it.from <= @today
  if has_left or not @is_editor[person] or @is_only_editor(person) { return }
  @is_editor[person] = false
  @notice[person] = none
  @handed_back_on[person] = @today
}

// Those `at_work` have edited today, and ask once this is over.
fn Model.review(edit self, returning: [Int] = [], at_work: [Int] = []) {
  for person in [0, 1, 2, 3].sorted_by(it => -@idle_days(it)) {
    (_, due) = @notice[person] else continue
    if returning.has(person) { continue }
    may_go = @should_go(person, due) and not @edited_in_notice(person) and not @is_needed(person)
    if @is_editor[person] and @through() >= due - 1 and may_go {
      @is_editor[person] = false
      @moves.get_or_insert(names[person], Moves {}).downgrades.push(@today)
    }
  }

  for person in 0..4 {
    if not @is_editor[person] and @edited_in_notice(person) { @give_license(person) }
    if @edited_after_handing_back(person) { @give_license(person) }
  }

  for person in returning { @start_afresh(person) }

  for people in @libraries() {
    if people.any(it => @world.since[it] == @today or at_work.has(it)) { continue }
    var joined = people.filter(it => @world.since[it] < @today)
    if not joined.all(it => @is_away(it)) { joined.retain(it => not @is_away(it)) }
    if joined.any(it => @is_editor[it]) { continue }
    least_idle = joined.map(it => @idle_days(it)).min() else continue
    person = joined.filter(it => @idle_days(it) == least_idle).max() else panic("someone is")
    idle_from = @idle_from[person]
    @give_license(person)
    @idle_from[person] = idle_from  // It isn't a request.
  }

  for person in 0..4 {
    if not @is_editor[person] { continue }
    var due = @today + @world.policy.notice_days
    billing_dates = @world.periods.flat_map(it => [it.start, it.end])
    if @world.policy.waits_for_billing and billing_dates.any(it => it > due) {
      while not billing_dates.has(due + 1) { due += 1 }
    }

    notice = @notice[person] else (@today, due)
    may_go =
      @should_go(person, notice.1) and not @is_needed(person) and not @edited_in_notice(person)
    @notice[person] = if may_go { notice } else { none }
  }
}

fn Model.start_period(edit self, period: Period) {
  @licenses = max(period.minimum, if period.may_reduce { @editors() } else { @licenses })
}

pub fn Model.replayed_returns(self, day: Int) -> List<Int> {
  @due_back(day, known_on: day - 1) + @due_back(day, known_on: day)
}

// Returns each bill in cents.
pub fn Model.run(edit self) -> List<Int> {
  @today = @world.from
  first_period =
    @world.periods.last_where(it => it.start <= @today) else panic("one starts on day 0")
  for person in 0..4 {
    if @is_away(person)
        and @absence(person, @today) is some(absence)
        and absence.back_on is none
        and absence.from < first_period.start {
      @notice[person] = (absence.from, absence.from)
    } else if @world.since[person] < @today {
      @give_license(person)
      @idle_from[person] = 0  // Starting with a license isn't a sign of life.
    }
  }

  for day in 0..@world.from {
    for person in @replayed_returns(day) { @idle_from[person] = day }
  }

  var bills = List<Int>()
  for period in copy @world.periods {
    if period.end <= @world.from { continue }
    @start_period(period)
    var owed = 0
    for today in max(period.start, @world.from)..min(period.end, day_count) {
      @today = today
      @review(@replayed_returns(today))
      for person in 0..4 {
        if @world.since[person] == today { @give_license(person) }
        if not @is_editor[person] and @world.edits[person].any(it => it.day == today) {
          @moves.get_or_insert(names[person], Moves {}).lockouts.push(today)
          @ask(person)
        }
      }

      owed += @licenses * period.price.units
    }

    length = period.end - period.start
    bills.push(owed / length + if owed % length * 2 >= length { 1 } else { 0 })
  }

  bills
}

// The model as a live service. Its world has only what the team has sent so far.
pub data Live {
  model: Model,
  is_set_up: Bool = false,
  joined: List<Int> = [],
  first_notice: Int? = none,
}

pub fn Live.new(story: Story) -> Live {
  world = World { ..story.world, edits: [[], [], [], []], libraries: [[], [], []], loads: [] }
  Live { model: Model { world } }
}

fn Live.due_back(self) -> List<Int> { @model.due_back(@model.today, known_on: @model.today) }

// Whenever the policy is applied on someone's day back, they end up with a license.
fn Live.review(edit self, at_work: [Int] = []) { @model.review(@due_back(), at_work) }

pub fn Live.refuses(self, step: Step) -> Bool {
  match step {
    :record_absence(person, known_on, absence) => {
      is_in_the_way(@model.absence(person, @model.today), absence, known_on)
    }
    :hand_over(library, since, people) => {
      // Other people can't be backdated to a day that today's maintainers aren't on record for.
      handovers = @model.world.libraries[library]
      current = Set.of(handovers.last()?.1 else return false)
      Set.of(people) != current and any day in since..@model.today {
        handovers.last_where(it => it.0 <= day).map(it => Set.of(it.1)) != some(current)
      }
    }
    else => false
  }
}

pub fn Live.follow(edit self, step: Step) {
  if @refuses(step) { return }
  match step {
    :set_up => {
      @is_set_up = true
      for period in copy @model.world.periods {
        if period.start <= @model.today { @model.licenses = period.minimum }
      }
    }
    :midnight => {
      @model.today += 1
      for period in copy @model.world.periods {
        if @is_set_up and period.start == @model.today { @model.start_period(period) }
      }

      @review()
    }
    :hand_over(library, since, people) => {
      @model.world.libraries[library].retain(it => it.0 < since)
      @model.world.libraries[library].push((since, people))
      @review()
    }
    :load(through, rows) => @load(through, rows)
    :join(person) => {
      @joined.push(person)
      @model.give_license(person)
      @model.idle_from[person] = 0  // Being loaded isn't a sign of life.
    }
    :come_to_edit(person) => if not @model.is_editor[person] { @model.ask(person) }
    :ask(person) => @model.ask(person)
    :hand_back(person) => @model.hand_back(person)
    :change_policy(policy) => {
      @model.world.policy = policy
      @review()
    }
    :power_cut => {}
    :record_absence(person, known_on, absence) => {
      were_due = @due_back()
      @model.world.absences[person].retain(it => it.0 < known_on)
      @model.world.absences[person].push((known_on, absence))
      @model.review(were_due + @due_back())
    }
  }

  if @first_notice is none and @model.notice.any(it => it is not none) {
    @first_notice = @model.today
  }
}

fn Live.load(edit self, through: Int, rows: [Row]) {
  today = @model.today
  @model.world.loads.push((today, max(through, @model.world.loads.last()?.1 else through)))
  stored = copy @model.world.edits
  for row in rows {
    if row.known_on is none and stored[row.person].any(it => it.day == row.day) { continue }
    is_history = row.day < @model.world.loads[0].0 and today <= (@first_notice else today)
    known_on = max(row.known_on else if is_history { 0 } else { today }, row.day + 1)
    edit edits = @model.world.edits[row.person]
    if edits.any(it => it.day == row.day and it.known_on <= known_on) { continue }
    edits.retain(it => it.day != row.day)
    edits.push(Edit { day: row.day, known_on })
  }

  at_work = rows
    .filter(row => row.day == today and @model.handed_back_on[row.person] != some(today))
    .map(row => row.person)
  for person in at_work {
    if @model.is_editor[person] { @model.ask(person) }
  }

  @review(at_work)
  for person in at_work { @model.ask(person) }
}
