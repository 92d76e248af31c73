// What the routes have in common.
import error
import json { Json }
import sql { Row }
import url
import server/db
import server/http
import server/owned

// The name of a table, a detector or an account.
pub type Label = Text where 1 <= it.char_count() <= 100

// The reply to a request that adds something.
pub data Added { id: Int }
pub Added is Json
pub Added is Row

// Reads a list's `after` and `limit` from the query string.
pub type Paging = distinct owned.Wanted<500>

// Returns the page that's wanted. The library ignores a parameter that no input reads, so this
// fails with 400 for any but `after`, `limit` and the list's own `filters`.
pub fn Paging.page(self, request: http.Request, filters: [Str] = []) -> db.PageRequest {
  (_, query) = request.target().cut('?')
  for parameter in url.parse_query(query else "") {
    if parameter.name is not "after" | "limit" and not filters.has(parameter.name) {
      fail error.with_field(error.bad_request("isn't a parameter of this list"), parameter.name)
    }
  }

  @value.page()
}

// Refuses to add to `count` things if there would then be more than `most`.
pub fn check_quota(count: Int, most: Int, adding: Int = 1) {
  if count + adding > most {
    fail error.conflict("There's only room for {most}.", code: "quota")
  }
}

pub fn name_taken() -> error.Error { error.conflict("That name is taken.", code: "name_taken") }

// An error's own message is logged, so it can't have a name that a member chose. One about a field
// may carry a sentence for the caller too, which can, and that's sent in its place.
pub fn render_error(request: http.Request, e: error.Error) -> http.Response {
  field = error.field_of(e)
  if field.is_empty() { return http.json_errors(request, e) }
  (sentence, values) = e.sentence() else return http.json_errors(request, e)
  var message = copy sentence
  for (placeholder, value) in values { message = message.replace("\{{placeholder}}", value) }
  body = json.object().put("error", "{field}: {message}").put("code", e.client_code())
  http.json(e.status, body.put("field", field).finish())
}
