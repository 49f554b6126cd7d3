// Positions in a call's recording, as a player shows them.

// Whole seconds since the call began, or between two of its moments.
pub type Seconds = Size

// Whether the text is this time, as M:SS or H:MM:SS.
pub spec fn stands_for(text: Str, time: Int) -> Bool {
  match text.parts(':') {
    [minutes, seconds] =>
      minutes.parse_digits(10) is some(m) and sixtieths(seconds) is some(s) and time == m * 60 + s
    [hours, minutes, seconds] => hours.parse_digits(10) is some(h)
      and sixtieths(minutes) is some(m)
      and sixtieths(seconds) is some(s)
      and time == h * 3600 + m * 60 + s
    else => false
  }
}

spec fn sixtieths(digits: [u8]) -> Int? {
  if digits.size == 2 and digits.parse_digits(10) is some(number) and number < 60 {
    number
  } else {
    none
  }
}

// Writes M:SS, or H:MM:SS from the first hour on.
pub fn show(time: Seconds) -> Text {
  claim stands_for(result, time)

  proof number_reads_back(time % 60, 2)
  proof number_reads_back(time / 60 % 60, 2)
  proof parts_join(decimal(time / 60), ':', zero_padded(time % 60, 2))
  proof parts_join(decimal(time / 3600), ':', zero_padded(time / 60 % 60, 2))
  seconds = (time % 60).zero_pad(2)
  if time < 3600 { return "{time / 60}:{seconds}" }
  "{time / 3600}:{(time / 60 % 60).zero_pad(2)}:{seconds}"
}

// Reads M:SS or H:MM:SS. The first number can be of any size, so 90:00 is an hour and a half.
pub fn read(text: Str) -> Seconds? {
  claim every time: Seconds { (result == time) == stands_for(text, time) }

  parts = text.split(':').list()
  if parts.size is not 2 | 3 { return none }
  var total = try Seconds.of(try parts[0].parse_digits(10))
  spec first = total
  for i, part in parts[1..] {
    invariant i != 0 or total == first
    invariant i != 1 or sixtieths(parts[1]) is some(a) and total == first * 60 + a
    invariant i != 2
      or sixtieths(parts[1]) is some(a)
        and sixtieths(parts[2]) is some(b)
        and total == first * 3600 + a * 60 + b

    number = try part.parse_digits(10)
    if part.size != 2 or number >= 60 { return none }
    total = try Seconds.of(total * 60 + Int(number))
  }

  total
}
