// How long a report or a shortlist may take. They have minutes for calculating, but no longer for
// the database than any other request does.
import error
import tasks
import server/db { Tx }
import server/http
import server/marks
import ./database
import ./shortlist { Shortlist }

// A large and tangled region has tens of thousands of agreements to try, each in two places.
const max_request_time = 10m

// The options of a route that calculates for minutes.
pub fn long_route() -> http.Options { http.Options { time_limit: max_request_time } }

// How the handler of a `long_route` reads the database. The snapshot ends before the calculating
// begins, so that holds no connection.
pub fn snapshot<R, E>(read_rows: marks.Snapshot<Tx, R, E>) -> R {
  // The request's deadline was `max_request_time` away when its clock started, so what's left of it
  // says how long has gone by. That went on admitting the caller, which waits for the database too.
  spent = max_request_time - tasks.deadline_left()
  tasks.limit_waits(database.max_wait - spent, () => db.snapshot(read_rows))
}

// This is under the route's own limit, whose error wouldn't say what to do.
const max_search_time = 5m

// A search that's stopped gives nothing, so a list is never cut short.
pub fn limit_search(search: fn() -> Shortlist fails error.Error) -> Shortlist {
  tasks.limit_waits(max_search_time, () => search() catch e {
    if tasks.cancel_reason() != :timed_out { fail e }
    fail error.new(
      422,
      "that took too long, so ask for fewer storms or steps",
      code: "ask_for_less",
    )
  })
}
