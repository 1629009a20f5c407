// Scenes that try every route, as every kind of caller. Each route's own scenes are beside it, in
// src/routes.
import tasks
import server/access_test { Customer }
import server/request_search
import server/scenarios { anonymous }
import server/two_worlds
import ./steps {
  add_editors, put_contract, put_library, put_policy, quarterly, set_up_one_free_license, stopped,
  team, try_library, try_load, try_replay, with_key, with_server,
}

with scenarios

// Each person is a customer here, and the team serves them all. There are no leavers, since a
// person has just one key. Revoking it is tested in routes/keys.tests.
fn set_up_person(name: Str) -> Customer {
  terms = `270.00,"minimum_licenses":3,"reduces_only_at_renewal":true`
  put_contract(quarterly.replace("270.00", terms))
  add_editors("2026-10-01", [name, "{name}.spare"])
  put_library("{name}-icons", ["{name}.spare"])
  expect try_load("{name},2026-10-02\n", "?through=2027-02-28").status() == 200
  put_policy(stopped)
  leave = `{"from":"2027-02-27","back_on":"2027-03-12","known_on":"2027-02-20"}`
  expect team().put("/people/{name}.spare/absence", leave).status() == 204
  expect try_replay().status() == 200
  _ = with_key("{name}.spare")
  Customer {
    people: [with_key(name)],
    staff: [team()],
    staff_only: ["/* except /me /me/license /healthz"],
  }
}

test "a person's key reaches nothing but their own license" {
  set_time_limit(5m)
  access_test.run(with_server, set_up_person)
}

// Bia is a viewer with no library, so nothing that the team does about others concerns her.
test "a person can't tell what has happened to someone else" {
  set_time_limit(5m)
  secret = each(0..6)
  two_worlds.run(with_server, worlds => {
    (bia, davi) = (copy set_up_one_free_license()[0], with_key("davi"))
    _ = worlds.secretly(owner: team(), outsiders: [bia, anonymous()], () => match secret {
      0 => team().post("/people/caio/license", "")  // This takes the free license.
      1 => try_load("davi,2027-03-08\ncaio,2027-01-20\n")
      2 => team().post("/people", `{"people":[{"id":"edu"}]}`)
      3 => team().put("/people/davi/absence", `{"from":"2027-03-09"}`)
      4 => davi.delete("/me/license")
      else => try_library("icons", ["davi"])
    })

    for outsider in [bia, anonymous()] {
      _ = outsider.put("/libraries/icons", `{"maintainers":["edu"]}`)
    }
  })
}

test "no sequence of requests breaks a rule" (seed: request_search.Seed) {
  request_search.run(with_server, seed, set_up_person)
}
