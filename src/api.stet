// What the routes have in common.
import error
import json { Json }
import sql { Row }
import server/owned

// The reply to a request that adds something.
pub data Added { id: Int }
pub Added is Json
pub Added is Row

// Reads a list's `after` and `limit` from the query string.
pub type Paging = owned.Wanted<500>

// Refuses to add to `count` things if there would then be more than `most`.
pub fn check_quota(count: Int, most: Int, adding: Int = 1) {
  if count + adding > most {
    fail error.conflict("There's only room for {most}.", code: "quota")
  }
}

pub fn name_taken() -> error.Error { error.conflict("That name is taken.", code: "name_taken") }
