// Times of day, to the minute. As in a transit timetable, the hours go on past midnight, so that a
// late event can end at 25:30.

pub const day_minutes = 24 * 60
pub const timeline_minutes = 48 * 60

pub type Minute = Int where 0 <= it < timeline_minutes

pub data Time { minute: Minute }

// Reads a time such as 09:30 or 9:30.
pub fn Time.parse(text: Str) -> Time? {
  (hours, some(minutes)) = text.cut(':') else return none
  if not 1 <= hours.size <= 2 or minutes.size != 2 { return none }
  hour = try hours.parse_digits(10)
  minute = try minutes.parse_digits(10)
  if minute >= 60 { return none }
  Time { minute: try Minute.of(hour * 60 + minute) }
}

pub Time is Shown {
  fn text(self) -> Text { "{(@minute / 60).zero_pad(2)}:{(@minute % 60).zero_pad(2)}" }
}

pub Time is FromText {
  misfit = "must be a time from 00:00 to 47:59"
  fn read(text: Str) -> Time? { Time.parse(text) }
}

expect Time.parse("9:05") == Time { minute: 545 }
expect Time { minute: 1530 }.text() == "25:30"

test "every time reads back" {
  for minute in 0..timeline_minutes { expect Time.parse(Time { minute }.text()) == Time { minute } }
}

test "what isn't a time is rejected" {
  expect Time.parse(each("", "9", "9:5", "9:60", "48:00", "-1:00", ":30", "9:00:00", "009:00"))
    is none
}
