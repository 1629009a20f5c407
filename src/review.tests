import ./known { Edit }

// A team whose activity is loaded by hand. Everyone joined, and last edited, on day 0.
type Team {
  pool: Pool = Pool(),
  known: Known = Known(1),
  policy: Policy = Policy { reclaim: :stopped },
  libraries: List<Maintainers> = [],
}

fn Team.new(people: [PersonId]) -> Team {
  var team = Team {}
  for person in people {
    _ = team.pool.add(person, 0)
    team.edited(person, 0)
  }

  team
}

fn Team.edited(edit self, person: PersonId, day: Day) {
  @known.advance_to(max(@known.today, day + 1))
  @known.learn(person, Edit { day, known_on: @known.today })
}

fn Team.review_on(edit self, today: Day, days_behind: Int = 0) -> List<Event> {
  @known.advance_to(today)
  @known.complete_through(today - 1 - days_behind)
  review(edit @pool, Facts {
    policy: @policy,
    known: @known,
    libraries: @libraries,
    periods: [],
    arriving: [],
    absences: Map(),
    returning: Set(),
  })
}

test "someone who has stopped gets notice, and is downgraded when it runs out" {
  var team = Team(["ana"])
  expect team.review_on(60) == []
  expect team.review_on(61) == [:notice_given("ana", 68)]
  expect team.review_on(67) == []
  expect team.review_on(68) == [:downgraded("ana")]
  expect team.review_on(69) == []
}

test "a downgrade waits for the activity of its notice's last day" {
  var team = Team(["ana"])
  _ = team.review_on(61)
  expect team.review_on(70, days_behind: 3) == []
  team.edited("ana", 67)
  expect team.review_on(70) == [:notice_withdrawn("ana")]
}

test "an edit during a notice withdraws it, even if the person is idle again by then" {
  var team = Team(["ana"])
  _ = team.review_on(61)
  team.edited("ana", 61)
  expect team.review_on(200) == [:notice_withdrawn("ana")]
  expect team.review_on(201) == [:notice_given("ana", 208)]
}

test "a gentler policy withdraws the notices that it wouldn't give" {
  var team = Team(["ana"])
  _ = team.review_on(61)
  team.policy.reclaim = :nobody
  expect team.review_on(68) == [:notice_withdrawn("ana")]
}

test "a library's only editor gets no notice" {
  var team = Team(["ana"])
  team.libraries = [Set.of(["ana"])]
  expect team.review_on(300) == []
}

test "when all of a library's editors are due, it keeps the one who worked last" {
  var team = Team(["ana", "bia", "caio"])
  team.libraries = [Set.of(["ana", "bia", "caio"])]
  team.edited("bia", 5)
  expect team.review_on(100).size == 3
  expect team.review_on(107) == [:downgraded("ana"), :downgraded("caio"), :notice_withdrawn("bia")]
}

test "a viewer who turns out to have edited reuses a license freed in the same review" {
  var team = Team(["ana", "bia"])
  team.edited("bia", 7)
  _ = team.review_on(61)
  expect team.review_on(68) == [:downgraded("ana"), :notice_given("bia", 75)]
  team.pool.start_period(0, true)
  team.edited("ana", 65)
  expect team.review_on(75) == [:downgraded("bia"), :restored("ana", :reused)]
}

test "a library gets an editor back after the downgrades and the edits, and before notices" {
  var team = Team(["ana", "bia", "caio", "davi"])
  team.edited("davi", 7)
  _ = team.review_on(61)
  expect team.review_on(68).size == 4  // Davi gets notice, and the others are downgraded.
  team.pool.start_period(0, true)
  team.edited("ana", 65)
  team.libraries = [Set.of(["ana", "caio"]), Set.of(["bia"]), Set(), Set.of(["not-yet-hired"])]
  expect team.review_on(75)
    == [:downgraded("davi"), :restored("ana", :reused), :restored("bia", :bought)]

  team.libraries = [Set.of(["caio"]), Set.of(["bia", "caio"])]
  expect team.review_on(76) == [:restored("caio", :bought), :notice_given("bia", 83)]
}
