// The words and the layout that a report's text and a summary's have in common.
import printf
import ./rubrics { Percent, Points }

// Returns the lines that begin a person's section, from the blank one above it.
pub fn section_start(take first: Text, met: [Text]) -> List<Text> {
  var lines: List<Text> = ["", first]
  if not met.is_empty() { lines.push("  Met: {met.join(", ")}") }
  lines
}

// The totals are shown only beside a score.
pub fn headline(agent: Str, score: Percent?, band: Str, totals: Str) -> Text {
  percent = score else return "{agent}: {band} (no points were possible)"
  "{agent}: {percent}%, {band} ({totals})"
}

pub fn points(earned: Points, possible: Points) -> Text {
  "{earned} of {counted(possible, "point")}"
}

// Returns the start of a loss's line, as far as its automatic failure mark.
pub fn loss(lost: Points, rule: Str, is_automatic_failure: Bool) -> Text {
  "  Lost {lost} on {rule}{if is_automatic_failure { ", an automatic failure" } else { "" }}"
}

// Unlike `with_noun`, this writes no commas.
pub fn counted(count: Int, noun: Str) -> Text {
  "{count} {noun}{if count == 1 { "" } else { "s" }}"
}

// A line break or an escape in a name could otherwise forge a line of the report.
pub fn safe_text(lines: [Text]) -> Text {
  proved require lines.size > 0
  spec printed = result.parts('\n')
  claim printed.size == lines.size + 1 and printed[lines.size].size == 0
  claim every i, line in lines { printed[i] == printf.replace_control_chars(line).bytes }

  safe = lines.map(line => printf.replace_control_chars(line))
  proof splits_back(safe)
  "{safe.join("\n")}\n"
}

proof fn splits_back(lines: [Text]) {
  require lines.size > 0, every line in lines { not line.has('\n') }
  claim lines.join("\n").parts('\n') == lines.map(line => line.bytes)
  decreases lines.size

  above = lines[..lines.size - 1]
  if above.size > 0 { splits_back(above) }
}
