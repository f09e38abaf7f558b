// What several routes read from a request.
import error
import server/owned

pub type Name = Text where 1 <= it.char_count() <= 100

// Reads a list's `after` and `limit` from the query string.
pub type Paging = owned.Wanted<500>

// A phone or a drone may be a little ahead of this server.
const clock_allowance = 5m

// Loads and surveys are records of what has happened. A survey that's dated ahead would stay the
// latest, and hide every load until then.
pub fn check_past(field: Literal, at: Moment) {
  if not (Moment.epoch() <= at <= Clock.now() + clock_allowance) {
    fail error.bad_request("{field} has to be between 1970 and now.", code: "bad_time")
  }
}
