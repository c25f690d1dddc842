expect ClockTime.read("08:30") == ClockTime { minute: 510 }
expect ClockTime.read("8:30") == ClockTime { minute: 510 }
expect format(1440) == "24:00"

test "every minute of the day reads back" {
  for minute in 0..=1440 {
    expect ClockTime.read(format(minute)) == ClockTime { minute }
  }
}

test "anything else is refused" {
  text = each("", "8", ":30", "8:3", "08:60", "24:01", "25:00", "-1:00", "008:00", "08:00:00")
  expect ClockTime.read(text) is none
}
