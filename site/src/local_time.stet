// The rules count time in seconds since 1970. This puts that on the device's own clock face.
import locale
import time { TimeOfDay }

pub fn seconds_now() -> Int { Clock.now().ms() / 1000 }

fn moment(seconds: Int) -> Moment {
  Moment.checked_from_ms(seconds * 1000) else panic("the time is out of range")
}

// Returns when the clock shows `of_day`, on the same local day as `seconds`.
pub fn on_day_of(seconds: Int, of_day: TimeOfDay) -> Int {
  day = locale.local_date(moment(seconds)) else panic("the day is out of range")
  (locale.moment_at(day, of_day) else panic("the time is out of range")).ms() / 1000
}

// Returns the whole minute that the clock shows.
pub fn time_of_day(seconds: Int) -> TimeOfDay {
  offset = locale.utc_offset(moment(seconds)) else panic("the time is out of range")
  minutes = (seconds + offset.ms() / 1000).floor_div(60).floor_mod(24 * 60)
  TimeOfDay.from_ms_since_midnight(minutes * 60_000)
}

pub fn clock_time(seconds: Int) -> Text {
  claim any locale.moment_time(at, _, zone) returned text {
    at.ms() == seconds * 1000 and zone == "" and result == text
  }

  locale.moment_time(moment(seconds))
}

// An estimate is rounded up, so that it never looks better than it is.
pub fn estimated_time(seconds: Int) -> Text {
  claim any clock_time(shown) returned text {
    seconds <= shown < seconds + 60 and shown % 60 == 0 and result == text
  }

  clock_time(seconds.ceil_div(60) * 60)
}
