// Times of day, to the minute. Unlike time.TimeOfDay, these include 24:00, when a day ends.

pub const minutes_per_day = 24 * 60

// Minutes since midnight.
pub type Minute = Int where 0 <= it <= minutes_per_day

// A time as the input gives it, such as "08:30".
pub data ClockTime { minute: Minute }

pub ClockTime is Shown {
  fn text(self) -> Text { format(@minute) }
}

pub ClockTime is FromText {
  misfit = "must be a time from 00:00 to 24:00"

  fn read(text: Str) -> ClockTime? {
    (hour_digits, some(minute_digits)) = text.cut(':') else return none
    if hour_digits.size > 2 or minute_digits.size != 2 { return none }

    hours = try hour_digits.parse_digits(10)
    minutes = try minute_digits.parse_digits(10)
    if hours > 24 or minutes > 59 { return none }

    ClockTime { minute: try Minute.of(hours * 60 + minutes) }
  }
}

pub fn format(minute: Int) -> Text { "{(minute / 60).zero_pad(2)}:{(minute % 60).zero_pad(2)}" }
