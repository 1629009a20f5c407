fn pool_of(people: [PersonId]) -> Pool {
  var pool = Pool()
  for person in people { _ = pool.add(person, 0) }
  pool
}

const notice = Notice { given: 10, due: 17 }

test "a downgrade waits for its notice to run out" {
  var pool = pool_of(["ana"])
  expect not pool.downgrade("ana", [], 17)
  pool.set_notice("ana", notice)
  expect not pool.downgrade("ana", [], 16)
  expect pool.downgrade("ana", [], 17)
  expect pool.free() == 1 and pool.licenses() == 1
}

test "of a library's two editors, only one can be downgraded" {
  var pool = pool_of(["ana", "bia"])
  libraries: List<Maintainers> = [Set.of(["ana", "bia", "not-yet-hired"])]
  pool.set_notice("ana", notice)
  pool.set_notice("bia", notice)
  expect pool.downgrade("ana", libraries, 17)
  expect not pool.downgrade("bia", libraries, 17)
}

test "a freed license goes to the next person, and asking for it back then buys one" {
  var pool = pool_of(["ana"])
  pool.set_notice("ana", notice)
  expect pool.downgrade("ana", [], 17)
  expect pool.add("bia", 18) == :reused
  expect pool.grant_request("ana", 19) == :restored(:bought)
  expect pool.grant_request("ana", 19) == :already_editor
  expect pool.licenses() == 2
}

test "the contract's minimum is free to use, and outlasts its terms until a reduction" {
  var pool = Pool()
  pool.start_period(2, true)
  expect pool.add("ana", 0) == :reused
  pool.start_period(0, false)
  expect pool.licenses() == 2
  pool.start_period(0, true)
  expect pool.licenses() == 1
}

test "a mistyped minimum can be taken back" {
  var pool = pool_of(["ana"])
  pool.set_minimum(5000)
  pool.set_minimum(5)
  expect pool.licenses() == 5
}

test "an id has one spelling" {
  expect PersonId.of("ana.souza@example.com") is not none
  expect PersonId.of(each("", "Ana", "ana ", "a/b")) is none
}
