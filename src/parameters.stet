// The query parameters that several routes take, and the check that no others were sent.
import error
import url
import server/http
import server/owned

// A page's `limit` is at most this, and is this if it's left out.
pub type Paging = owned.Wanted<100>
pub type SnapshotPaging = owned.Wanted<1000>

// The names that a Paging reads, and those along with a Period's.
pub const of_page: List<Str> = ["limit", "after"]
pub const of_page_and_period: List<Str> = of_page + ["from", "to"]

// The library ignores a parameter that no input reads, so a mistyped question would get another
// question's answer. main.stet claims that every GET route calls this. Call it once the caller has
// been let in, since 401, 403 and 404 for a token come first.
pub fn allow_only(request: http.Request, names: [Str]) {
  query = request.target().cut('?').1 else return
  for parameter in url.parse_query(query) {
    if not names.has(parameter.name) {
      fail error.with_field(error.bad_request("isn't a parameter of this route"), parameter.name)
    }
  }
}
