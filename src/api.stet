// What the routes' requests and replies have in common.
import error
import json { Json }
import sql { Row }
import unicode
import server/http
import server/owned

pub type Name = Text
  where not it.is_blank() and it.char_count() <= 100, "must have 1 to 100 characters"

// A flower's name as someone typed it. Store and compare its `flower_key`.
pub type Flower = Name
  where 1 <= flower_key(it).char_count() <= 100, "must have 1 to 100 characters"

pub fn flower_key(name: Str) -> Text { unicode.words(unicode.name_key(name)).join(" ") }

const tag_characters = ascii_set_where(c => c is 'a'..='z' | 'A'..='Z' | '0'..='9' | '-' | '_')

// What's painted on a hive, a box or a drum.
pub type Tag = Text
  where 1 <= it.size <= 40 and it.skip(0, tag_characters) == it.size,
    "must have 1 to 40 letters, digits, hyphens or underscores"

// The limit is ten tonnes, which is several times the largest tote.
pub type Grams = Int where 1 <= it <= 10_000_000

// The most hives or boxes in one record, which is several truckloads.
pub const max_batch = 2_000

pub type Tags = List<Tag> where 1 <= it.size <= max_batch

// A list's `after` and `limit`, from the query string.
pub type Paging = owned.Wanted<100>

// A Bool in a query would also take values such as 1.
type TrueOrFalse = Text where it == "true" or it == "false", "must be true or false"

// Whether a reply should have estimates beside what was measured.
pub data Estimating is http.Query { estimate: TrueOrFalse = "false" }

pub fn Estimating.is_on(self) -> Bool { @estimate == "true" }

pub data Added is Json, Row { id: Int }

// A phone's clock may be this far ahead of the server's.
const clock_slack = 5m

// A record says what has happened. One with a mistyped year could hide a feeding from its boxes.
pub fn check_has_happened(field: Str, time: Moment) {
  if time > Clock.now() + clock_slack {
    fail error.with_field(error.bad_request("is in the future"), field)
  }
}
