// The date on the farm, which is in Iowa whatever the server's own time zone is.
import error
import time { Date }
import zone

const central_time = zone.parse_posix("CST6CDT,M3.2.0,M11.1.0") else panic("that's a time zone")

pub fn today() -> Date { central_time.to_local(Clock.now()).date }

pub fn refuse_future(field: Str, day: Date) {
  if day > today() {
    fail error.with_field(error.bad_request("that day hasn't come yet"), field)
  }
}
