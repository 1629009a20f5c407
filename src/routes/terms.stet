// The routes for what the team has agreed to.
import error
import server/http { Request, Response, Staff }
import server/verbs { Verbs }
import /src/calendar { day_at }
import /src/contract { Contract }
import /src/live
import /src/policy { Policy }
import /src/state { database }

pub fn add_routes(edit router: http.Router<Text>) {
  router.read("GET /contract", show_contract)

  // allow(mass-assignment): the team sets every field of the contract.
  router.write("PUT /contract", set_contract)
  router.read("GET /policy", show_policy)

  // allow(mass-assignment): the team sets every field of the policy.
  router.write("PUT /policy", set_policy)
}

fn show_contract(_: Staff<Text>) -> Contract { error.found(database.state().contract) }

fn set_contract(caller: Staff<Text>, request: Request, contract: Contract) -> Response {
  if contract.fault() is some(fault) { fail error.bad_request("{fault.message}", code: "{fault}") }
  database.write(request, caller, (state, tx) => {
    live.set_contract(edit state, contract, day_at(tx.now))
    http.empty(204)
  })
}

fn show_policy(_: Staff<Text>) -> Policy { database.state().policy }

fn set_policy(caller: Staff<Text>, request: Request, policy: Policy) -> Response {
  database.write(request, caller, (state, tx) => {
    live.set_policy(edit state, policy, day_at(tx.now))
    http.empty(204)
  })
}
