expect read("9:05") == 9 * 60 + 5
expect read("0:00") == 0
expect read("47:59") == 48 * 60 - 1
expect for_editor(24 * 60 + 10) == "24:10"

expect [0, 1439, 1440, 2879].map(time => for_passenger(time))
  == ["00:00", "23:59", "00:00", "23:59"]

test "every time is read back as it's written" {
  for time in 0..48 * 60 { expect read(for_editor(time)) == time }
}

test "text that's misspelled or out of range isn't a time" {
  expect read(each("", ":", "9", "9:", ":05", "9:5", "9:005", "009:05", "9.05", "9:05:00")) is none
  expect read(each("48:00", "9:60", "-1:05", "+9:05", "9:+5", " 9:05", "9: 5", "a:05")) is none
}
