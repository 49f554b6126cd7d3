expect show(0) == "0:00"
expect show(65) == "1:05"
expect show(3599) == "59:59"
expect show(3605) == "1:00:05"
expect read("90:00") == 5400
expect read("01:02:03") == 3723

test "a time reads back" (time: Seconds) { expect read(show(time)) == time }

test "anything else is refused" {
  text = each("", "65", "1:5", "1:60", "-1:00", "1:-1", ":30", "1:00:00:00", "1:00.5", " 1:00")
  expect read(text) is none
}

test "a time that's too large to hold is refused" {
  expect read(each("72057594037927936:00", "99999999999999999999:00")) is none
}
