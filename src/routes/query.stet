// The check on a query string, for the routes that take a date. One that's misspelled or in the
// wrong place would be ignored, and the call would go by its default. Those routes read their
// inputs after this, so that a misplaced date isn't reported as a missing one.
import error
import url
import server/http { Request }

pub fn require_none(request: Request) {
  is_understood = url.parse_query(query_of(request)).is_empty()
  error.check(
    is_understood,
    "This takes no parameters. Its fields go in the body.",
    code: "bad_query",
  )
}

// The query is empty, or has this parameter and no other.
pub fn require_only(request: Request, name: Literal) {
  query = query_of(request)
  parameters = url.parse_query(query)
  is_understood =
    query.is_empty() or (parameters.size > 0 and parameters.all(it => it.name == name))
  error.check(is_understood, "The only parameter is {name}.", code: "bad_query")
}

fn query_of(request: Request) -> Str { request.target().cut('?').1 else "" }
