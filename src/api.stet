// What the routes have in common.
import error
import json { Json }
import sql { Row }
import server/http
import server/owned

// The reply to a request that adds something.
pub data Added { id: Int }
pub Added is Json
pub Added is Row

// Reads a list's `after` and `limit` from the query string.
pub type Paging = owned.Wanted<500>

// Refuses to add to `count` things if there would then be more than `most`.
pub fn check_quota(count: Int, most: Int, adding: Int = 1) {
  if count + adding > most {
    fail error.conflict("There's only room for {most}.", code: "quota")
  }
}

pub fn name_taken() -> error.Error { error.conflict("That name is taken.", code: "name_taken") }

// An error's own message is logged, so it can't have a name that a member chose. One that has to
// name something carries a sentence for the caller too, which is sent in its place.
pub fn render_error(request: http.Request, e: error.Error) -> http.Response {
  (sentence, values) = e.sentence() else return http.json_errors(request, e)
  var message = copy sentence
  for (placeholder, value) in values { message = message.replace("\{{placeholder}}", value) }
  field = error.field_of(e)
  body = json.object().put("error", "{field}: {message}").put("code", e.client_code())
  http.json(e.status, body.put("field", field).finish())
}
