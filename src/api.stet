// What the routes have in common.
import json { Json }
import sql { Row }
import server/owned

// The reply to a request that adds something.
pub data Added { id: Int }
pub Added is Json
pub Added is Row

// Reads a list's `after` and `limit` from the query string.
pub type Paging = owned.Wanted<500>
