// The routes for the people who hold licenses.
import error
import json { Json }
import time { Date }
import server/http { Later, Request, Response, SignedIn, Staff }
import server/verbs { Verbs }
import /src/absence { Absence }
import /src/access
import /src/calendar { Day, date_of, day_at }
import /src/known { Known }
import /src/live
import /src/policy { Policy, Rhythm }
import /src/pool { PersonId, Seat, takes_nothing }
import /src/state { State, database }
import ./query

pub fn add_routes(edit router: http.Router<Text>) {
  router.read("GET /people", list_people)
  router.read("GET /me", show_self)
  router.with(http.Options { max_body: 1 << 20 }, group => group.write("POST /people", add_people))
}

data NewPerson { id: PersonId, editor_since: Date? = none }
data NewPeople is Json { people: List<NewPerson> }

fn add_people(caller: Staff<Text>, request: Request, body: Later<NewPeople>) -> Response {
  query.require_none(request)
  new = body.read()
  database.write(request, caller, (state, tx) => {
    today = day_at(tx.now)
    spec before = state.pool
    for index, person in new.people {
      invariant takes_nothing(before, state.pool)

      since = person.editor_since?.day_number() else today
      error.check(since <= today, "people[{index}].editor_since is in the future.", code: "future")
      live.add_person(edit state, person.id, since, today)
    }

    http.empty(204)
  })
}

type Role = editor | viewer

data AbsenceView { from: Date, back_on: Date? }
AbsenceView is Json { writes_null = true }

data PersonView {
  id: PersonId,
  role: Role,
  editor_since: Date,
  rhythm: Rhythm,
  last_edit: Date?,
  idle_days: Int,
  is_only_editor: Bool,
  downgrade_on: Date?,
  is_away: Bool,
  absence: AbsenceView?,
}

PersonView is Json { writes_null = true }

fn view_of(
  policy: Policy,
  known: Known,
  id: PersonId,
  seat: Seat,
  is_only_editor: Bool,
  absence: Absence?,
) -> PersonView {
  habit = policy.habit(known, id, seat)
  PersonView {
    id,
    role: if seat.is_editor() { :editor } else { :viewer },
    editor_since: date_of(seat.since),
    rhythm: habit.rhythm,
    last_edit: habit.last_edit.map(day => date_of(day)),
    idle_days: habit.idle_days,
    is_only_editor,
    downgrade_on: if seat.access is :on_notice(notice) { date_of(notice.due) } else { none },
    is_away: absence is some(recorded) and recorded.keeps_away(known, id, seat),
    absence: absence.map(it => AbsenceView {
      from: date_of(it.from),
      back_on: it.back_on.map(day => date_of(day)),
    }),
  }
}

// Of other people's activity, a person's view depends only on which days the loads cover.
pub proof fn view_hides_others(
  policy: Policy,
  a: Known,
  b: Known,
  id: PersonId,
  seat: Seat,
  is_only_editor: Bool,
  absence: Absence?,
) {
  require a.edits_by(id) == b.edits_by(id), a.first_day == b.first_day, a.through == b.through
  require a.today == b.today

  claim view_of(policy, a, id, seat, is_only_editor, absence)
    == view_of(policy, b, id, seat, is_only_editor, absence)
}

fn views_of(state: State, people: [PersonId], today: Day) -> List<PersonView> {
  known = state.known(today)
  only_editors = Set.of(state.maintainers().filter_map(library => state.pool.only_editor(library)))
  people.map(id => {
    seat = error.found(state.pool.seats.get(id))
    view_of(state.policy, known, id, seat, only_editors.has(id), state.absence_of(id))
  })
}

data People is Json { activity_through: Date?, people: List<PersonView> }

fn list_people(_: Staff<Text>, request: Request) -> People {
  today = day_at(Clock.now())
  database.read(request, state => People {
    activity_through: state.activity.through().map(day => date_of(day)),
    people: views_of(state, state.pool.seats.keys().sorted(), today),
  })
}

fn show_self(caller: SignedIn<Text>, request: Request) -> PersonView {
  (person, today) = (access.person_of(caller.id), day_at(Clock.now()))
  database.read(request, state => views_of(state, [person], today)[0])
}
