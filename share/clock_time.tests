pub fn clock(text: Str) -> ClockTime { ClockTime.read(text) else panic("that isn't a time") }

test "a time can be typed with colons, with dots or as bare digits" {
  expect clock(each("07:15:30", "7:15:30", "7.15.30", "071530", "71530", " 07:15:30 ")).seconds
    == 26_130
  expect "{clock(each("07:15", "715", "0715"))}" == "07:15:00"
  expect "{clock("235959")}" == "23:59:59"
}

test "what isn't plainly a time is refused" {
  typed = each("", "7", "75", "7.5", "24:00", "07:60", "07:15:60", "7:15:30:00", "-7:15", "7:15 pm")
  expect ClockTime.read(typed) is none
}

test "a time reads back from its text" (seconds: Seconds) {
  expect ClockTime.read("{ClockTime { seconds }}") == ClockTime { seconds }
}
