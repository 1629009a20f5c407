// The activity that is known on one day. Decisions read activity only from here, and this can't
// hold anything that came to light later.
import ./calendar { Day }
import ./pool { PersonId }

// A day on which someone edited. A day's activity is known on the next day at the earliest.
pub data Edit { day: Day, known_on: Day } where day < known_on

pub type Known {
  pub readonly today: Day,
  pub readonly first_day: Day? = none,  // the day of the earliest edit by anyone
  pub readonly through: Day? = none,    // the last day whose activity is complete
  edits: Map<PersonId, List<Edit>> = Map(),
}
  claim every _, list in @edits {
    every edit_day in list { edit_day.known_on <= @today }
  }
  claim every _, list in @edits { is_in_order(list) }
  claim if @through is some(day) { day < @today }

pub spec fn is_in_order(list: [Edit]) -> Bool {
  every i in 0..list.size {
    every j in 0..i { list[j].day < list[i].day }
  }
}

pub spec fn Known.includes(self, earlier: Known) -> Bool {
  every person: PersonId {
    every it in earlier.edits_by(person) { @edits_by(person).has(it) }
  }
}

pub fn Known.new(today: Day) -> Known { Known { today } }

pub fn Known.advance_to(edit self, today: Day) {
  proved require today >= @today

  @today = today
}

pub fn Known.complete_through(edit self, day: Day) {
  proved require day < @today

  @through = max(day, @through else day)
}

pub fn Known.learn(edit self, person: PersonId, news: Edit) {
  proved require news.known_on <= @today
  claim @edits_by(person).any(it => it.day == news.day)
  claim @includes(old self)

  claim every anyone: PersonId {
    every it in @edits_by(anyone) {
      (old self).edits_by(anyone).has(it) or (anyone == person and it == news)
    }
  }

  @first_day = min(news.day, @first_day else news.day)
  edit list = @edits.get_or_insert(person, [])
  at = list.partition_point(earlier => earlier.day < news.day)
  if list.get(at)?.day != some(news.day) { list.insert(at, news) }
}

// Returns the days on which a person is known to have edited, earliest first.
pub fn Known.edits_by(self, person: PersonId) -> [Edit] {
  claim every each_edit in result { each_edit.known_on <= @today }

  @edits.get(person) else []
}

pub fn Known.has_edited_since(self, person: PersonId, day: Day) -> Bool {
  claim result == @edits_by(person).any(each_edit => each_edit.day >= day)

  @edits_by(person).last() is some(last) and last.day >= day
}
