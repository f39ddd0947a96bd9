// Finds the period of time that a ping belongs to.
import time { Timestamp }

const seconds_per_day = 86_400

// In seconds. A whole number of them fill a day, so each midnight starts one.
pub type Period = Int
  where it > 0 and seconds_per_day % it == 0, "must be a positive whole number that divides 86400"

// A second of UTC in the years 0 to 9999, counted from the start of 1970.
pub type Second = Int where -62_167_219_200 <= it <= 253_402_300_799

pub data InvalidTime {}

pub InvalidTime is Shown {
  fn text(self) -> LogLine {
    `"time": must be a real date and time like 2027-01-08T12:00:00Z`
  }
}

// Returns the second that a time is in. A leap second counts with the one before it.
pub fn parse_time(text: Str) -> Second {
  // No text can stop a run.
  claim never panics

  // The library knows where a leap second may be. But it reads one as the next day's first, which
  // may be across an end of the calendar, so the range goes by the second before it.
  _ = Timestamp.parse(text) catch e {
    if e is :malformed { fail InvalidTime {} }
  }

  stamp = Timestamp.parse(text.replace(":60", ":59")) catch _ { fail InvalidTime {} }

  // It also takes looser spellings, such as a space for the T or an offset of -04.
  has_full_zone = text.ends_with("Z") or text[text.size - 3] == ':'
  if text[10] != 'T' or not has_full_zone { fail InvalidTime {} }
  stamp.to_parts().0
}

// Returns the start of the period that holds a second.
pub fn start_of(second: Second, period: Period) -> Second {
  claim result <= second < result + period
  claim result.floor_mod(period) == 0

  second - second.floor_mod(period)
}

pub fn timestamp(second: Second) -> Timestamp { Timestamp.of(Moment.from_seconds(second)) }
