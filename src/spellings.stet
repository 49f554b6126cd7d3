// Stray blanks around a name or an id, which would make one person or call look like two.

pub table Edge | verb: Str {
  start        | "begins"
  end          | "ends"
}

// The name has a first and a last character, and neither is blank.
pub spec fn is_trimmed(name: Str) -> Bool {
  chars = utf8_chars(name)
  chars.size > 0 and not is_blank_char(chars[0]) and not is_blank_char(chars[chars.size - 1])
}

// Returns the first edge of the name at which it has a blank character.
pub fn blank_edge(name: Str) -> Edge? {
  claim (not name.is_blank() and result is none) == is_trimmed(name)

  chars = name.char_list()
  if is_blank_alone(try chars.first()) { return :start }
  if is_blank_alone(try chars.last()) { return :end }
  none
}

fn is_blank_alone(char: Char) -> Bool {
  claim result == is_blank_char(Int(char))

  "{char}".is_blank()
}
