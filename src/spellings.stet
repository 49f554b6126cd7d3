// What makes a good name or id. Two ways to encode an accent, or a stray blank at either end, would
// make one person or call look like two.
import unicode

// Returns the form in which a name or an id is checked, compared and shown: Unicode's NFC.
pub fn composed(name: Str) -> Text { unicode.nfc(name) }

pub type Flaw = blank | padded(Edge)

pub table Edge | verb: Str {
  start        | "begins"
  end          | "ends"
}

// The name has a first and a last character, and neither is blank.
pub spec fn is_trimmed(name: Str) -> Bool {
  chars = utf8_chars(name)
  chars.size > 0 and not is_blank_char(chars[0]) and not is_blank_char(chars[chars.size - 1])
}

// Returns the reason to refuse a composed name or id. If both ends are padded, it gives the start.
pub fn flaw(name: Str) -> Flaw? {
  claim (result is none) == is_trimmed(name)

  if name.is_blank() { return :blank }
  chars = name.char_list()
  if is_blank_alone(chars[0]) { return :padded(:start) }
  if is_blank_alone(chars[chars.size - 1]) { return :padded(:end) }
  none
}

fn is_blank_alone(char: Char) -> Bool {
  claim result == is_blank_char(Int(char))

  "{char}".is_blank()
}
