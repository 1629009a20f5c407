// The editing activity that has been loaded, and when each part of it became known.
import server/store
import ./calendar { Day }
import ./known { Edit, Known }
import ./pool { PersonId }

// An edit as the team reports it.
pub data Report { day: Day, known_on: Day? = none }

// A person's edits are stored a page to a row, so that a day's load doesn't rewrite all the years.
const page_days = 366

data Page { edits: List<Edit> = [] }  // in order of day, with no day twice

pub type Activity {
  pages: store.Table<(Text, Int), Page> = store.Table(),  // by person and page number
  loads: store.Table<Int, Day> = store.Table(),  // by day of loading, the last complete day so far
}

pub Activity is store.Tables

pub fn Activity.new() -> Activity { Activity {} }

// The edit is stored for that person, with that `known_on`.
pub spec fn Activity.has(self, person: Text, stored: Edit) -> Bool {
  any (key, page) in @pages.entries() { key.0 == person and page.edits.has(stored) }
}

// Returns the last day whose activity is complete.
pub fn Activity.through(self) -> Day? { @loads.all().reversed().limit(1).values().first() }

fn Activity.first_load(self) -> Day? { @loads.all().limit(1).keys().first() }

pub fn Activity.complete_through(edit self, day: Day, today: Day) {
  require day < today

  @loads.put(today, max(day, @through() else day))
}

// Unless a report says otherwise, an edit from before the first load is history, and counts as
// known on the next day. A later one became known today.
spec fn Report.tells_of(self, stored: Edit, first_load: Day, today: Day) -> Bool {
  earliest = @known_on else if @day < first_load { @day } else { today }
  stored.day == @day and stored.known_on == max(earliest, @day + 1)
}

// An edit that's reported twice keeps the earlier date.
pub fn Activity.record(edit self, person: PersonId, reports: [Report], today: Day) {
  claim @adds_only(old self, person, reports, (old self).first_load() else today, today)

  first_load = @first_load() else today
  for number, group in reports.group_by(report => report.day.floor_div(page_days)) {
    invariant @adds_only(old self, person, reports, first_load, today)

    var page = @pages.get((person, number)) else Page {}
    page.add(group, first_load, today)
    @pages.put((person, number), page)
  }
}

// Each stored edit was there before, or else is the person's and is just as a report tells of it.
spec fn Activity.adds_only(
  self,
  before: Activity,
  person: Text,
  reports: [Report],
  first_load: Day,
  today: Day,
) -> Bool {
  every key: (Text, Int) {
    if @pages.row(key) is some(page) {
      every stored in page.edits {
        (before.pages.row(key) is some(earlier) and earlier.edits.has(stored))
          or (key.0 == person
            and any report in reports { report.tells_of(stored, first_load, today) })
      }
    }
  }
}

fn Page.add(edit self, reports: [Report], first_load: Day, today: Day) {
  claim every stored in @edits {
    (old @edits).has(stored) or any report in reports { report.tells_of(stored, first_load, today) }
  }

  for report in reports {
    day = report.day
    known_on = report.known_on else if day < first_load { day } else { today }
    @edits.push(Edit { day, known_on: max(known_on, day + 1) })
  }

  @edits.sort_by(it => (it.day, it.known_on))
  @edits.dedup_by(it => it.day)
}

pub fn Activity.edits_by(self, person: PersonId) -> List<Edit> {
  claim every stored in result { @has(person, stored) }

  @pages.all().under(person).values().flat_map(page => copy page.edits)
}

pub fn Activity.loads_in_order(self) -> List<(Day, Day)> {
  claim result.size == @loads.entries().size
  claim every i, row in @loads.entries() { result[i].0 == row.0 and result[i].1 == row.1 }

  @loads.all().to_list().map(((day, through)) => (Day(day), through))
}

// Returns what is known today, with just each person's first edit and their `latest` last ones.
// That's all that a policy looks at, so a review doesn't slow down as the years go by.
pub fn Activity.known_today(self, people: [PersonId], today: Day, latest: Size) -> Known {
  claim result.today == today

  var known = Known(today)

  // This can be today or later only if the machine's clock has been set back.
  if @through() is some(day) { known.complete_through(min(day, today - 1)) }

  for person in people {
    for first_page in @pages.all().under(person).limit(1).values() {
      if first_page.edits.first_where(it => it.known_on <= today) is some(first) {
        known.learn(person, first)
      }
    }

    var wanted = latest
    for row in @pages.all().under(person).reversed() {
      page = row.value()
      for recent in reverse page.edits {
        if wanted == 0 { break }
        if recent.known_on > today { continue }
        known.learn(person, recent)
        wanted -= 1
      }

      if wanted == 0 { break }
    }
  }

  known
}
