// A shared library, and who has maintained it over time.
import ./calendar { Day }
import ./pool { Maintainers, PersonId }

pub data Version { since: Day, maintainers: Maintainers }
pub data Library { versions: List<Version> = [] }  // earliest first
pub data LaterHandover {}

// Records who maintains it from a day on, in place of whatever was recorded for those days. Only
// today's maintainers can be backdated to before the day from which they're on record.
pub fn Library.set(edit self, since: Day, take maintainers: Maintainers) {
  claim if succeeds { @maintainers() == old maintainers } else { identical(self, old self) }
  claim if succeeds {
    every day: Day {
      @maintainers_on(day)
        == if day < since { (old self).maintainers_on(day) } else { old maintainers }
    }
  }

  claim if (old @versions).all(it => it.since <= since)
      or (old self).maintainers() == old maintainers {
    succeeds
  }

  // Recording its past never changes its present.
  claim if (old @versions).last() is some(latest) and since < latest.since {
    @maintainers() == latest.maintainers
  }

  if @versions.last() is some(latest)
      and since < latest.since
      and maintainers != latest.maintainers {
    fail LaterHandover {}
  }

  @versions.retain(version => version.since < since)
  if @versions.last()?.maintainers != some(maintainers) {
    @versions.push(Version { since, maintainers })
  }
}

pub fn Library.maintainers_on(self, day: Day) -> Maintainers {
  @versions.last_where(version => version.since <= day)?.maintainers else Set()
}

pub fn Library.maintainers(self) -> Maintainers { @versions.last()?.maintainers else Set() }

// A library needs cover if it has maintainers, and all of them are away.
pub fn needs_cover(maintainers: [PersonId], away: Set<PersonId>) -> Bool {
  not maintainers.is_empty() and maintainers.all(it => away.has(it))
}

test "a library remembers who maintained it on each day" {
  var library = Library {}
  library.set(10, Set.of(["ana"]))
  library.set(30, Set.of(["caio"]))
  expect library.set(20, Set.of(["bia"])) fails LaterHandover {}
  library.set(20, Set.of(["caio"]))
  library.set(20, Set.of(["bia"]))
  library.set(25, Set.of(["bia"]))
  expect [9, 19, 20, 30].map(day => library.maintainers_on(day).keys().join(","))
    == ["", "ana", "bia", "bia"]
  expect library.versions.size == 2
}
