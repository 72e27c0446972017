// The library ignores a query name that a route doesn't take, so a mistyped one would get the
// answer to another question.
import error
import url
import server/http

pub fn check_names(request: http.Request, taken: [Str]) {
  query = request.target().cut('?').1 else return
  for param in url.parse_query(query) {
    if not taken.has(param.name) {
      fail error.with_field(error.bad_request("isn't a name that this route takes"), param.name)
    }
  }
}
