// The routes that show the team its licenses, and what has been decided.
import json { Json }
import time { Date }
import server/http { Request, Staff }
import server/verbs { Verbs }
import /src/calendar { date_of }
import /src/pool { Source }
import /src/state { Entry, database }

pub fn add_routes(edit router: http.Router<Text>) {
  router.read("GET /licenses", show_licenses)
  router.read("GET /events", list_events)
}

data Licenses is Json { paid: Int, in_use: Int, free: Int }

fn show_licenses(_: Staff<Text>, request: Request) -> Licenses {
  database.read(request, state => Licenses {
    paid: state.pool.licenses(),
    in_use: state.pool.editors,
    free: state.pool.free(),
  })
}

data EventView {
  number: Int,
  date: Date,
  kind: Text,
  person: Text? = none,
  due: Date? = none,
  license: Source? = none,
  by: Int? = none,
  handed_back: Bool? = none,
}

fn view_of(number: Int, entry: Entry) -> EventView {
  plain = EventView { number, date: date_of(entry.day), kind: "" }
  match entry.event {
    :imported(person) => EventView { ..plain, kind: "imported", person }
    :added(person, license) => EventView { ..plain, kind: "added", person, license }
    :notice_given(person, due) => EventView {
      ..plain,
      kind: "notice_given",
      person,
      due: date_of(due),
    }
    :notice_withdrawn(person) => EventView { ..plain, kind: "notice_withdrawn", person }
    :downgraded(person) => EventView { ..plain, kind: "downgraded", person }
    :handed_back(person) => EventView { ..plain, kind: "downgraded", person, handed_back: true }
    :restored(person, license) => EventView { ..plain, kind: "restored", person, license }
    :licenses_changed(change) => EventView { ..plain, kind: "licenses_changed", by: change }
  }
}

type PageSize = Int where 1 <= it <= 1000
data Wanted is http.Query { after: Size = 0, limit: PageSize = 100 }
data Events is Json { events: List<EventView> }

fn list_events(_: Staff<Text>, request: Request, wanted: Wanted) -> Events {
  database.read(request, state => {
    rows = state.feed.all().after(wanted.after).limit(wanted.limit).to_list()
    Events { events: rows.map(((number, entry)) => view_of(number, entry)) }
  })
}
