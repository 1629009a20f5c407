// The routes for shared libraries.
import error
import json { Json }
import time { Date }
import server/http { Later, Request, Response, Staff }
import server/verbs { Verbs }
import /src/calendar { day_at }
import /src/library { LaterHandover }
import /src/live
import /src/pool { PersonId }
import /src/state { database }
import ./query

pub fn add_routes(edit router: http.Router<Text>) {
  router.read("GET /libraries", list_libraries)
  router.write("PUT /libraries/:name", set_library)
}

type Name = Text where 1 <= it.size <= 200
type People = List<PersonId> where it.size <= 100, "can have at most 100 people"
data NewVersion is Json { maintainers: People, since: Date? = none }

fn set_library(
  caller: Staff<Text>,
  request: Request,
  name: Name,
  body: Later<NewVersion>,
) -> Response {
  query.require_none(request)
  new = body.read()
  database.write(request, caller, (state, tx) => {
    today = day_at(tx.now)
    since = new.since?.day_number() else today
    error.check(since <= today, "since is in the future.", code: "future")
    for index, person in new.maintainers {
      invariant every it in new.maintainers[..index] { state.pool.seats.has(it) }

      is_known = state.pool.seats.has(person)
      error.check(is_known, "maintainers[{index}] hasn't been added.", code: "unknown_person")
    }

    maintainers = Set.of(new.maintainers)
    live.set_library(edit state, name, since, maintainers, today) catch LaterHandover(_) {
      fail error.conflict(
        "Today's maintainers are on record from a later day. History goes in oldest first, so backdate them to this day, and then record each handover in order, ending with theirs.",
        code: "later_handover",
      )
    }

    http.empty(204)
  })
}

data LibraryView {
  name: Text,
  maintainers: List<PersonId>,
  editors: List<PersonId>,
  needs_cover: Bool,
}

data Libraries is Json { libraries: List<LibraryView> }

fn list_libraries(_: Staff<Text>, request: Request) -> Libraries {
  today = day_at(Clock.now())
  database.read(request, state => {
    away = state.away(today)
    libraries = state.libraries.all().map(row => {
      (name, maintainers) = (row.key(), row.read(it => it.maintainers().keys()))
      editors = maintainers.filter(it => state.pool.is_editor(it))
      needs_cover = library.needs_cover(maintainers, away)
      LibraryView { name, maintainers, editors, needs_cover }
    })

    Libraries { libraries }
  })
}
