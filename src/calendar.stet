// The date in the restaurant.
import time { Date }
import ./refusals { bad_field }

// Buenos Aires is three hours behind UTC all year.
pub fn today() -> Date { time.date(Clock.now() - 3h) }

// A record of something that has happened can't be dated in the future. Such a slip would
// otherwise lie unseen until its day came.
pub fn refuse_future(field: Str, day: Date) {
  if day > today() {
    fail bad_field(field, "is in the future", code: "future_date")
  }
}
