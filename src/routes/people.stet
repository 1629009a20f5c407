// The routes for the people who hold licenses.
import error
import json { Json }
import time { Date }
import server/http { Request, Response, Staff }
import server/verbs { Verbs }
import /src/calendar { day_at }
import /src/live
import /src/pool { PersonId }
import /src/state { database }

pub fn add_routes(edit router: http.Router<Text>) {
  router.with(http.Options { max_body: 1 << 20 }, group => group.write("POST /people", add_people))
}

data NewPerson { id: PersonId, editor_since: Date? = none }
data NewPeople is Json { people: List<NewPerson> }

fn add_people(caller: Staff<Text>, request: Request, new: NewPeople) -> Response {
  database.write(request, caller, (state, tx) => {
    today = day_at(tx.now)
    for index, person in new.people {
      since = person.editor_since?.day_number() else today
      error.check(since <= today, "people[{index}].editor_since is in the future.", code: "future")
      live.add_person(edit state, person.id, since, today)
    }

    http.empty(204)
  })
}
