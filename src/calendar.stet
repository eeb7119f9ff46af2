// The date in the restaurant.
import error
import time { Date }

// Buenos Aires is three hours behind UTC all year.
pub fn today() -> Date { time.date(Clock.now() - 3h) }

// A record of something that has happened can't be dated in the future. Such a slip would
// otherwise lie unseen until its day came.
pub fn refuse_future(field: Str, day: Date) {
  if day > today() {
    fail error.with_field(error.bad_request("is in the future", code: "future_date"), field)
  }
}
