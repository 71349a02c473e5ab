// The library ignores a query parameter that no input reads, so a mistyped question would get
// another question's answer. main.stet claims that every GET route calls this.
import error
import url
import server/http

// Call it once the caller has been let in, since 401, 403 and 404 for a token come first.
pub fn allow_only(request: http.Request, names: [Str]) {
  query = request.target().cut('?').1 else return
  for parameter in url.parse_query(query) {
    if not names.has(parameter.name) {
      fail error.with_field(error.bad_request("isn't a parameter of this route"), parameter.name)
    }
  }
}
