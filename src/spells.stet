// A spell is an unbroken run of days on which a herd needs hay of just the same quality, whatever
// its stage or number of head. A bale that's bought for one spell isn't counted on in another.
import time { DayNumber }
import ./feeders { before_any_day }
import ./hay { Need }

// The first day of the spell that has `need`'s herd and quality, and that leads up to `day`.
pub spec fn start_of(needs: [Need], need: Need, day: Int) -> Int {
  decreases day - before_any_day

  goes_on = needs.any(each => each.is_for(need.herd_id, day - 1) and each.least == need.least)
  if goes_on { start_of(needs, need, day - 1) } else { day }
}

pub fn first_day(needs: [Need], need: Need) -> DayNumber {
  claim result == start_of(needs, need, need.first)

  var first = need.first
  loop {
    earlier = needs.first_where(each => {
      each.herd_id == need.herd_id
        and each.least == need.least
        and each.first < first <= each.last + 1
    }) else return first

    first = earlier.first
  }
}
