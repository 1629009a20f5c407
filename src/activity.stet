// The editing activity that has been loaded, and when each part of it became known.
import server/store
import ./calendar { Day }
import ./known { Edit, Known, is_in_order }
import ./pool { PersonId }

// An edit as the team reports it.
pub data Report { day: Day, known_on: Day? = none }

// A person's edits are stored a page to a row, so that a day's load doesn't rewrite all the years.
const page_days = 366

data Page { edits: List<Edit> = [] }  // in order of day, with no day twice

pub type Activity {
  pages: store.Table<(Text, Int), Page> = store.Table(),  // by person and page number
  loads: store.Table<Int, Day> = store.Table(),  // by day of loading, the last complete day so far
}

pub Activity is store.Tables

pub fn Activity.new() -> Activity { Activity {} }

// Each page is in order, and has only its own days.
pub spec fn Activity.is_valid(self) -> Bool {
  every key: (Text, Int) {
    if @pages.row(key) is some(page) {
      is_in_order(page.edits)
        and every stored in page.edits { stored.day.floor_div(page_days) == key.1 }
    }
  }
}

// The edit is stored for that person, with that `known_on`.
pub spec fn Activity.has(self, person: Text, stored: Edit) -> Bool {
  any (key, page) in @pages.entries() { key.0 == person and page.edits.has(stored) }
}

// The edits that were known before today are the same in both, and so are their dates.
pub spec fn Activity.knew_the_same(self, other: Activity, today: Day) -> Bool {
  @has_past_of(other, today) and other.has_past_of(self, today)
}

pub proof fn past_carries_over(a: Activity, b: Activity, c: Activity, today: Day) {
  claim if b.knew_the_same(a, today) and c.knew_the_same(b, today) { c.knew_the_same(a, today) }
}

spec fn Activity.has_past_of(self, other: Activity, today: Day) -> Bool {
  every key: (Text, Int) {
    if other.pages.row(key) is some(theirs) {
      every it in theirs.edits {
        it.known_on >= today or (@pages.row(key) is some(page) and page.edits.has(it))
      }
    }
  }
}

// Returns the last day whose activity is complete.
pub fn Activity.through(self) -> Day? { @loads.all().reversed().limit(1).values().first() }

fn Activity.first_load(self) -> Day? { @loads.all().limit(1).keys().first() }

pub fn Activity.complete_through(edit self, day: Day, today: Day) {
  require day < today

  @loads.put(today, max(day, @through() else day))
}

// Unless a report says otherwise, an edit from before `history_end` is history, and counts as known
// on the next day. Any other became known today.
spec fn Report.counts_from(self, history_end: Day?, today: Day) -> Int {
  earliest = @known_on else if history_end is some(end) and @day < end { @day } else { today }
  max(earliest, @day + 1)
}

spec fn Report.tells_of(self, stored: Edit, history_end: Day?, today: Day) -> Bool {
  stored.day == @day and stored.known_on == @counts_from(history_end, today)
}

// An edit that's reported twice keeps the earlier date, but only a `known_on` moves a stored one.
// With `takes_history`, the edits from before the first load are history. Without it, none are.
pub fn Activity.record(
  edit self,
  person: PersonId,
  reports: [Report],
  today: Day,
  takes_history: Bool,
) {
  spec end = if takes_history { some((old self).first_load() else today) } else { none }
  claim @adds_only(old self, person, reports, end, today)
  claim if (old self).is_valid() { @is_valid() }

  // No edit is lost, or put off.
  claim every report in reports {
    (old self).is_repeated_by(person, report)
      or @knows_of(person, report.day, report.counts_from(end, today))
  }

  claim @keeps_days_of(old self)
  claim if (old self).is_valid() { @moves_only_as_told(old self, person, reports) }
  claim if (old self).is_valid() and not takes_history and reports.all(it => it.known_on is none) {
    @knew_the_same(old self, today)
  }

  history_end = if takes_history { some(@first_load() else today) } else { none }
  groups = reports.group_by(report => report.day.floor_div(page_days))
  for number, group in groups {
    invariant @adds_only(old self, person, reports, history_end, today)
    invariant if (old self).is_valid() { @is_valid() }
    invariant @keeps_days_of(old self)
    invariant if (old self).is_valid() { @moves_only_as_told(old self, person, reports) }
    invariant every later: Int {
      if _rest.has(later) {
        @pages.row((person, later)) == (old self).pages.row((person, later))
      }
    }

    invariant every report in reports {
      _rest.has(report.day.floor_div(page_days))
        or (old self).is_repeated_by(person, report)
        or @knows_of(person, report.day, report.counts_from(history_end, today))
    }

    var page = @pages.get((person, number)) else Page {}
    page.add(group, history_end, today)
    @pages.put((person, number), page)
  }
}

// Each stored edit was there before, or else is the person's and is just as a report tells of it.
spec fn Activity.adds_only(
  self,
  before: Activity,
  person: Text,
  reports: [Report],
  history_end: Day?,
  today: Day,
) -> Bool {
  every key: (Text, Int) {
    if @pages.row(key) is some(page) {
      every stored in page.edits {
        (before.pages.row(key) is some(earlier) and earlier.edits.has(stored))
          or (key.0 == person
            and any report in reports { report.tells_of(stored, history_end, today) })
      }
    }
  }
}

spec fn Page.knows_of(self, day: Day, by: Int) -> Bool {
  any stored in @edits { stored.day == day and stored.known_on <= by }
}

spec fn Activity.knows_of(self, person: Text, day: Day, by: Int) -> Bool {
  @pages.row((person, day.floor_div(page_days))) is some(page) and page.knows_of(day, by)
}

// The report has no `known_on`, and its edit is already stored.
spec fn Page.is_repeated_by(self, report: Report) -> Bool {
  report.known_on is none and any stored in @edits { stored.day == report.day }
}

spec fn Activity.is_repeated_by(self, person: Text, report: Report) -> Bool {
  @pages.row((person, report.day.floor_div(page_days))) is some(page)
    and page.is_repeated_by(report)
}

// Each day that was stored still is, and is known no later than it was.
spec fn Activity.keeps_days_of(self, before: Activity) -> Bool {
  every key: (Text, Int) {
    if before.pages.row(key) is some(earlier) {
      @pages.row(key) is some(page)
        and every it in earlier.edits { page.knows_of(it.day, it.known_on) }
    }
  }
}

spec fn Report.corrects(self, stored: Edit) -> Bool {
  @day == stored.day and @known_on is some(given) and given < stored.known_on
}

// Each edit that was stored is just as it was, unless a report of it has an earlier `known_on`.
spec fn Activity.moves_only_as_told(
  self,
  before: Activity,
  person: Text,
  reports: [Report],
) -> Bool {
  every key: (Text, Int) {
    if before.pages.row(key) is some(earlier) {
      every it in earlier.edits {
        (@pages.row(key) is some(page) and page.edits.has(it))
          or (key.0 == person and any report in reports { report.corrects(it) })
      }
    }
  }
}

fn Page.add(edit self, reports: [Report], history_end: Day?, today: Day) {
  claim is_in_order(@edits)
  claim every earlier in old @edits { @knows_of(earlier.day, earlier.known_on) }
  claim every report in reports {
    (old self).is_repeated_by(report)
      or @knows_of(report.day, report.counts_from(history_end, today))
  }

  claim every stored in @edits {
    (old @edits).has(stored) or any report in reports {
      report.tells_of(stored, history_end, today) and not (old self).is_repeated_by(report)
    }
  }

  stored_days = Set.of(@edits.map(it => it.day))
  for report in reports {
    day = report.day
    if report.known_on is none and stored_days.has(day) { continue }
    known_on = report.known_on else if history_end is some(end) and day < end { day } else { today }
    @edits.push(Edit { day, known_on: max(known_on, day + 1) })
  }

  @edits.sort_by(it => (it.day, it.known_on))
  @edits.dedup_by(it => it.day)
}

pub fn Activity.edits_by(self, person: PersonId) -> List<Edit> {
  claim every stored in result { @has(person, stored) }

  @pages.all().under(person).values().flat_map(page => copy page.edits)
}

// Reads only the pages that it needs, however many years are stored.
pub fn Activity.edits_from(self, person: PersonId, day: Day) -> List<Edit> {
  claim every stored in result { @has(person, stored) and stored.day >= day }

  pages = @pages.all().under(person).from((person, day.floor_div(page_days))).values()
  pages.flat_map(page => page.edits.filter(it => it.day >= day))
}

pub fn Activity.loads_in_order(self) -> List<(Day, Day)> {
  claim result.size == @loads.entries().size
  claim every i, row in @loads.entries() { result[i].0 == row.0 and result[i].1 == row.1 }

  @loads.all().to_list().map(((day, through)) => (Day(day), through))
}

// None of the person's stored edits that are known by now is later than their last in `known`.
pub spec fn Activity.is_up_to_date(self, known: Known, person: PersonId) -> Bool {
  every (key, page) in @pages.entries() {
    if key.0 == person {
      every stored in page.edits {
        stored.known_on > known.today or any it in known.edits_by(person) { it.day >= stored.day }
      }
    }
  }
}

pub spec fn Activity.has_all_of(self, known: Known) -> Bool {
  every person: PersonId {
    every it in known.edits_by(person) { @has(person, it) }
  }
}

// Returns what is known today, with just each person's first edit and their `latest` last ones.
// That's all that a policy looks at, so a review doesn't slow down as the years go by.
pub fn Activity.known_today(self, people: [PersonId], today: Day, latest: Size) -> Known {
  claim result.today == today
  claim if result.through is some(day) { @through() is some(loaded) and day <= loaded }
  claim if @is_valid() and latest >= 1 {
    every person in people { @is_up_to_date(result, person) }
  }

  claim @has_all_of(result)

  var known = Known(today)

  // This can be today or later only if the machine's clock has been set back.
  if @through() is some(day) { known.complete_through(min(day, today - 1)) }

  for at, person in people {
    invariant @has_all_of(known)
    invariant if @is_valid() and latest >= 1 {
      every earlier in people[..at] { @is_up_to_date(known, earlier) }
    }

    @tell_first(edit known, person)
    @tell_latest(edit known, person, latest)
  }

  known
}

fn Activity.tell_first(self, edit known: Known, person: PersonId) {
  claim known.includes(old known)
  claim if @has_all_of(old known) { @has_all_of(known) }

  page = @pages.all().under(person).limit(1).values().first() else return
  if page.edits.first_where(it => it.known_on <= known.today) is some(first) {
    known.learn(person, first)
  }
}

// None of its edits from that position on is known yet.
spec fn Page.has_nothing_known(self, today: Day, from: Int) -> Bool {
  every i, stored in @edits { i < from or stored.known_on > today }
}

fn Activity.tell_latest(self, edit known: Known, person: PersonId, latest: Size) {
  claim known.today == old known.today and known.through == old known.through
  claim known.includes(old known)
  claim if @is_valid() and latest >= 1 { @is_up_to_date(known, person) }
  claim if @has_all_of(old known) { @has_all_of(known) }

  var wanted = latest
  keys = @pages.all().under(person).keys()
  prove every i in 0..keys.size { keys[i].0 == person }
  prove every i in 0..keys.size {
    every j in 0..i { keys[j].1 < keys[i].1 }
  }

  prove every (key, _) in @pages.entries() { key.0 != person or keys.has(key) }
  for at, key in reverse keys {
    invariant known.includes(old known)
    invariant if @is_valid() {
      @is_up_to_date(known, person)
        or (wanted == latest and every i in at..keys.size {
          @pages.row(keys[i]) is some(later) and later.has_nothing_known(known.today, 0)
        })
    }

    page = @pages.get(key) else panic("its key was just listed")
    for index, recent in reverse page.edits {
      invariant if @is_valid() {
        @is_up_to_date(known, person)
          or (wanted == latest
            and page.has_nothing_known(known.today, index)
            and every i in at + 1..keys.size {
              @pages.row(keys[i]) is some(later) and later.has_nothing_known(known.today, 0)
            })
      }

      if wanted == 0 { return }
      if recent.known_on > known.today { continue }
      known.learn(person, recent)
      wanted -= 1
    }
  }
}
