// The route that loads editing activity from a CSV file.
import csv
import error
import json { Json }
import time { Date }
import server/http { Later, Request, Response, Staff }
import server/verbs { Verbs }
import /src/activity { Report }
import /src/calendar { Day, date_of, day_at }
import /src/live
import /src/pool { PersonId, Pool }
import /src/state { database }
import ./query

pub fn add_routes(edit router: http.Router<Text>) {
  router.with(http.Options { max_body: 8 << 20, time_limit: 60s }, group => {
    group.write("POST /activity", load_activity)
  })
}

data Row is csv.Csv { person: PersonId, date: Date, known_on: Date? }

// One person's rows, and the line that each is on.
data Rows { reports: List<Report> = [], lines: List<Size> = [] }

fn parse(text: Str) -> Map<PersonId, Rows> {
  var by_person = Map<PersonId, Rows>(), reader = csv.named_reader(text, ',', max_cells: 100)
  has_columns = reader.names.has("person") and reader.names.has("date")
  error.check(has_columns, "The first line must name the columns person and date.", code: "bad_csv")

  // Other columns are ignored, but without this one, a replay would see its edits too early.
  is_misspelled = not reader.names.has("known_on")
    and reader.names.any(name => name.trim().lower_ascii().starts_with("know"))
  error.check(not is_misspelled, "The column known_on must have just that name.", code: "bad_csv")
  while reader.next() {
    row = reader.decode<Row>(csv.RecordOptions { allow_missing: ["known_on"] })
    edit rows = by_person.get_or_insert(row.person, Rows {})
    rows.reports.push(Report { day: row.date.day_number(), known_on: row.known_on?.day_number() })
    rows.lines.push(reader.line)
  }

  by_person
}

fn check_rows(pool: Pool, person: PersonId, rows: Rows, today: Day) {
  seat = pool.seats.get(person) else fail error.bad_request(
    "The person on line {rows.lines[0]} hasn't been added.",
    code: "unknown_person",
  )
  for index, report in rows.reports {
    line = rows.lines[index]
    known_on = report.known_on else report.day
    if max(report.day, known_on) > today {
      fail error.bad_request("Line {line} has a date in the future.", code: "future")
    }

    if known_on < report.day {
      fail error.bad_request("On line {line}, known_on is before date.", code: "known_too_early")
    }

    if report.day < seat.since {
      fail error.bad_request("Line {line} is from before editor_since.", code: "not_yet_editor")
    }
  }
}

// An empty `through` is refused, or a script's unset variable would vouch for every day.
data Coverage { through: Date? = none }
Coverage is http.Query { null_is_none = false }

data Loaded is Json { rows: Int, activity_through: Date? }

fn load_activity(
  caller: Staff<Text>,
  request: Request,
  parameters: Later<Coverage>,
  body: http.Body,
) -> Response {
  // A misspelled `through` would also vouch for every day.
  query.require_only(request, "through")
  coverage = parameters.read()

  by_person = request.compute(() => {
    text = body.bytes.utf8() else fail error.bad_request("The file isn't UTF-8.", code: "bad_csv")
    parse(text) catch e {
      match e {
        csv.ParseError(bad) => fail bad.error()
        csv.RecordError(bad) => fail bad.error()
        error.Error(bad) => fail bad
      }
    }
  })

  database.write(request, caller, (state, tx) => {
    today = day_at(tx.now)
    through = coverage.through?.day_number() else today - 1
    error.check(through < today, "through must be a day that has ended.", code: "future")
    var count = 0
    for person, rows in by_person {
      check_rows(state.pool, person, rows, today)
      count += rows.reports.size
    }

    load = by_person.map((person, rows) => (person, rows.reports))
    live.load_activity(edit state, load, through, today)
    activity_through = state.activity.through().map(day => date_of(day))
    http.json_of(200, Loaded { rows: count, activity_through })
  })
}
