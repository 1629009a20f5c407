// The routes that record leave and leavers.
import error
import json { Json }
import time { Date }
import server/http { Later, Request, Response, Staff }
import server/verbs { Verbs }
import /src/absence { Absence, is_in_order }
import /src/calendar { day_at }
import /src/live
import /src/pool { PersonId }
import /src/state { State, database }
import ./query

pub fn add_routes(edit router: http.Router<Text>) {
  router.write("PUT /people/:id/absence", set_absence)
  router.write("DELETE /people/:id/absence", cancel_absence)
}

data NewAbsence is Json { from: Date, back_on: Date? = none, known_on: Date? = none }

fn set_absence(
  caller: Staff<Text>,
  request: Request,
  id: PersonId,
  body: Later<NewAbsence>,
) -> Response {
  query.require_none(request)
  new = body.read()
  database.write(request, caller, (state, tx) => {
    seat = error.found(state.pool.seats.get(id))
    (from, back_on) = (new.from.day_number(), new.back_on?.day_number())
    error.check(from > seat.since, "from must be after editor_since.", code: "not_yet_editor")
    error.check(is_in_order(from, back_on), "back_on must be after from.", code: "bad_dates")
    record(edit state, id, Absence { from, back_on }, new.known_on, tx.now)
  })
}

data Cancellation { known_on: Date? = none }
Cancellation is http.Query { null_is_none = false }

data NoFields is Json {}

fn cancel_absence(
  caller: Staff<Text>,
  request: Request,
  id: PersonId,
  parameters: Later<Cancellation>,
  body: http.Body,
  object: Later<NoFields>,
) -> Response {
  // With a misspelled or misplaced `known_on`, replays would go on counting a mistaken absence as a
  // saving.
  query.require_only(request, "known_on")
  cancellation = parameters.read()
  if not body.bytes.is_empty() {
    _ = object.read() catch _ {
      fail error.bad_request(
        "Cancelling takes no body. known_on goes in the query.",
        code: "bad_body",
      )
    }
  }

  database.write(request, caller, (state, tx) => {
    if not state.pool.seats.has(id) { fail error.not_found() }
    record(edit state, id, none, cancellation.known_on, tx.now)
  })
}

fn record(edit state: State, id: PersonId, new: Absence?, known: Date?, now: Moment) -> Response {
  today = day_at(now)
  known_on = known?.day_number() else today
  error.check(known_on <= today, "known_on is in the future.", code: "future")
  live.set_absence(edit state, id, new, known_on, today) catch live.OtherAbsence(_) {
    fail error.conflict(
      "This would erase the absence on record. Cancel that first, or record a later one once they're back. History goes in oldest first, so after adding an earlier one, record the cancelled one again.",
      code: "other_absence",
    )
  }

  http.empty(204)
}
