// Positions in a call's recording, as a player shows them.

// Whole seconds since the call began, or between two of its moments.
pub type Seconds = Size

// Writes M:SS, or H:MM:SS from the first hour on.
pub fn show(time: Seconds) -> Text {
  seconds = (time % 60).zero_pad(2)
  if time < 3600 { return "{time / 60}:{seconds}" }
  "{time / 3600}:{(time / 60 % 60).zero_pad(2)}:{seconds}"
}

// Reads M:SS or H:MM:SS. The first number can be of any size, so 90:00 is an hour and a half.
pub fn read(text: Str) -> Seconds? {
  parts = text.split(':').list()
  if parts.size is not 2 | 3 { return none }
  var total = try Seconds.of(try parts[0].parse_digits(10))
  for part in parts[1..] {
    number = try part.parse_digits(10)
    if part.size != 2 or number >= 60 { return none }
    total = try Seconds.of(total * 60 + Int(number))
  }

  total
}
