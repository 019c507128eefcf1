// What the routes' requests and replies have in common.
import json { Json }
import sql { Row }
import server/owned

pub type Name = Text
  where not it.is_blank() and it.char_count() <= 100, "must have 1 to 100 characters"

// A list's `after` and `limit`, from the query string.
pub type Paging = owned.Wanted<100>

pub data Added is Json, Row { id: Int }
