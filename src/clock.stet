// Times on an exercise's own clock, which covers one day in whole minutes.

pub const minutes_per_day = 1_440

// Minutes since midnight.
pub type Minute = Int where 0 <= it < minutes_per_day

// The minutes from `from` up to, but not including, `until`.
pub data Span { from: Minute, until: Minute }

pub fn Span.has(self, minute: Int) -> Bool { @from <= minute < @until }

pub fn Span.is_empty(self) -> Bool { @until <= @from }

// A Minute as the API writes it, such as "09:05".
pub data ClockTime { minute: Minute }

pub fn ClockTime.new(minute: Minute) -> ClockTime { ClockTime { minute } }

pub ClockTime is Shown {
  fn text(self) -> Text { "{(@minute / 60).zero_pad(2)}:{(@minute % 60).zero_pad(2)}" }
}

pub ClockTime is FromText {
  misfit = "must be a time from 00:00 to 23:59"

  fn read(text: Str) -> ClockTime? {
    (hours, rest) = text.cut(':')
    minutes = try rest
    if hours.size != 2 or minutes.size != 2 { return none }
    (hour, minute) = (try hours.to_u64(), try minutes.to_u64())
    if hour > 23 or minute > 59 { return none }
    ClockTime(Int(hour) * 60 + Int(minute))
  }
}

test "every time of day reads back" {
  for minute in 0..minutes_per_day {
    expect ClockTime.read("{ClockTime(minute)}") == ClockTime(minute)
  }

  expect "{ClockTime(545)}" == "09:05"
}

test "anything else is refused" {
  expect ClockTime.read(each("", "9:05", "24:00", "12:60", "-1:00", "12:00:00", "1200")) is none
}
