// Times in a timetable, whose day runs on through the following night.

// Minutes since the midnight that begins the day.
pub type Time = Int where 0 <= it < 48 * 60

pub const how_to_write = "a time is written as 9:05 or 09:05, up to 47:59"

pub fn read(text: Str) -> Time? {
  (hour_digits, some(minute_digits)) = text.cut(':') else return none
  if hour_digits.size > 2 or minute_digits.size != 2 { return none }

  hours = try hour_digits.parse_digits(10)
  minutes = try minute_digits.parse_digits(10)
  if minutes >= 60 { return none }
  Time.of(hours * 60 + minutes)
}

// Ten past midnight that night is 24:10 here, so that the editor can find it in the input.
pub fn for_editor(time: Time) -> Text { "{(time / 60).zero_pad(2)}:{(time % 60).zero_pad(2)}" }

// The time as a station's clock shows it, so 24:10 is 00:10.
pub fn for_passenger(time: Time) -> Text { for_editor(time % (24 * 60)) }
