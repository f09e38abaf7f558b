// What several routes read from a request.
import error
import format
import url
import server/http
import server/owned

pub type Name = Text where 1 <= it.char_count() <= 100

// Reads a list's `after` and `limit` from the query string.
pub type Paging = owned.Wanted<500>

// The library ignores a query's unknown names, so a misspelt filter would list everything. Each
// route that answers a GET starts with one of these three.

pub fn check_list_query(request: http.Request) { check_query(request, names_in<Paging>) }

// For a list that also takes the fields of `Filter`.
pub fn check_filtered_query<Filter: http.Query>(request: http.Request) {
  check_query(request, names_in<Paging> + names_in<Filter>)
}

pub fn check_no_query(request: http.Request) { check_query(request, []) }

const names_in<T: http.Query>: List<Str> = format.names_of<T, http.InQuery>()

fn check_query(request: http.Request, names: [Str]) {
  query = request.target().cut('?').1 else return
  if url.parse_query(query).first_where(sent => not names.has(sent.name)) is some(unknown) {
    fail error.with_field(error.bad_request("it isn't a parameter of this route"), unknown.name)
  }
}

// A phone or a drone may be a little ahead of this server.
const clock_allowance = 5m

// Loads and surveys are records of what has happened. A survey that's dated ahead would stay the
// latest, and hide every load until then.
pub fn check_past(field: Literal, at: Moment) {
  if not (Moment.epoch() <= at <= Clock.now() + clock_allowance) {
    fail error.bad_request("{field} has to be between 1970 and now.", code: "bad_time")
  }
}
