// A time on the flight's day, as an observer reads it from a watch or a voice recorder.

pub type Seconds = Int where 0 <= it < 86_400

// `seconds` counts from midnight.
pub data ClockTime { seconds: Seconds }

pub ClockTime is Ordered

pub ClockTime is Shown {
  fn text(self) -> Text { "{@short()}:{(@seconds % 60).zero_pad(2)}" }
}

pub ClockTime is FromText {
  misfit = "must be a 24-hour time, such as 07:15:30"

  // Typing a long log is quicker without colons, so this also takes 071530, 7.15.30 and 715.
  fn read(text: Str) -> ClockTime? {
    typed = text.trim().replace(".", ":")
    match fields_of(typed) {
      [hour, minute] => from_fields(hour, minute, "00")
      [hour, minute, second] => from_fields(hour, minute, second)
      else => none
    }
  }
}

// The hour and the minute, as in 07:15.
pub fn ClockTime.short(self) -> Text {
  "{(@seconds / 3_600).zero_pad(2)}:{(@seconds / 60 % 60).zero_pad(2)}"
}

fn fields_of(typed: Str) -> List<Text> {
  if typed.has(':') { return typed.split(':').list().map(field => Text(field)) }
  number = typed.parse_digits(10) else return []
  match typed.size {
    3 | 4 => ["{number / 100}", (number % 100).zero_pad(2)]
    5 | 6 => ["{number / 10_000}", (number / 100 % 100).zero_pad(2), (number % 100).zero_pad(2)]
    else => []
  }
}

// A minute or a second needs both its digits, since 7.5 might be meant as half past seven.
fn from_fields(hour: Str, minute: Str, second: Str) -> ClockTime? {
  if hour.size > 2 or minute.size != 2 or second.size != 2 { return none }
  hours = try hour.parse_digits(10)
  minutes = try minute.parse_digits(10)
  seconds = try second.parse_digits(10)
  if hours > 23 or minutes > 59 or seconds > 59 { return none }
  ClockTime { seconds: hours * 3_600 + minutes * 60 + seconds }
}
