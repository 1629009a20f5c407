// The routes by which a person keeps their license, hands it back or gets it back.
import error
import json { Json }
import server/http { Request, Response, SignedIn, Staff }
import server/verbs { Verbs }
import /src/access
import /src/calendar { day_at }
import /src/live
import /src/pool { PersonId, leaves_others_alone }
import /src/state { State, database }

pub fn add_routes(edit router: http.Router<Text>) {
  router.write("POST /me/license", ask_for_self)
  router.write("DELETE /me/license", hand_back)
  router.write("POST /people/:id/license", ask_for_person)
}

fn ask_for_self(caller: SignedIn<Text>, request: Request) -> Response {
  person = access.person_of(caller.id)
  database.write(request, caller, (state, tx) => {
    tx.allow_when_full()
    ask(edit state, person, tx.now)
  })
}

fn ask_for_person(caller: Staff<Text>, request: Request, id: PersonId) -> Response {
  database.write(request, caller, (state, tx) => ask(edit state, id, tx.now))
}

data Outcome is Json { outcome: Text }

fn ask(edit state: State, person: PersonId, now: Moment) -> Response {
  // Only a stranger is refused, and nobody else's seat changes.
  claim succeeds == (old state).pool.seats.has(person)
  claim if succeeds { state.pool.seats.get(person)?.access is some(:editor) }
  claim leaves_others_alone((old state).pool, state.pool, person)

  if not state.pool.seats.has(person) { fail error.not_found() }
  outcome = match live.ask(edit state, person, day_at(now)) {
    :already_editor => "already_editor"
    :notice_withdrawn => "notice_withdrawn"
    :restored(_) => "restored"
  }

  http.json_of(200, Outcome { outcome })
}

fn hand_back(caller: SignedIn<Text>, request: Request) -> Response {
  database.write(request, caller, (state, tx) => {
    outcome = match live.hand_back(edit state, access.person_of(tx.user_id), day_at(tx.now)) {
      :handed_back => "handed_back"
      :already_viewer => "already_viewer"
      :only_editor => fail error.conflict(
        "You're the only editor of a shared library. It needs another first.",
        code: "only_editor",
      )
    }

    http.json_of(200, Outcome { outcome })
  })
}
