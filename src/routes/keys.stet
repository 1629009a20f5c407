// The routes that issue and revoke a person's own key.
import codec
import error
import json
import server/auth
import server/http { Request, Response, Staff }
import server/verbs { Verbs }
import /src/live
import /src/pool { PersonId }
import /src/state { database }

pub fn add_routes(edit router: http.Router<Text>) {
  router.write("POST /people/:id/key", issue_key)
  router.write("DELETE /people/:id/key", revoke_key)
}

fn issue_key(caller: Staff<Text>, request: Request, id: PersonId) -> Response {
  token = auth.new_token()
  database.write(request, caller, (state, _) => {
    if not state.pool.seats.has(id) { fail error.not_found() }
    live.set_key(edit state, id, codec.hex(token.hash))
    http.json(201, json.object().put("person", id).finish()).with_token("key", token)
  })
}

fn revoke_key(caller: Staff<Text>, request: Request, id: PersonId) -> Response {
  database.write(request, caller, (state, _) => {
    if not state.keys.has(id) { fail error.not_found() }
    live.revoke_key(edit state, id)
    http.empty(204)
  })
}
