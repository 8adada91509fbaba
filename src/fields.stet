// Types that the requests of several modules share.
import time { Date }
import server/owned

pub type Name = Text
  where not it.is_blank() and it.char_count() <= 100, "must have 1 to 100 characters"

// Reads a list's `after` and `limit` from the query string.
pub type Paging = owned.Wanted<200>

// From a small square bale to the largest that's made, with room to spare.
pub type BaleWeight = u16 where 10 <= it <= 5_000

// The database has no year 0.
pub type Day = Date where it.year >= 1, "must be in the year 1 or later"
