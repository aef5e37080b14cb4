import ./samples { jan }

test "a period is a day, a range or open" {
  expect period_text(jan(5), jan(5)) == "5 Jan 2027"
  expect period_text(jan(5), jan(12)) == "5 Jan 2027 to 12 Jan 2027"
  expect period_text(jan(5), none) == "5 Jan 2027 onward"
}

test "a line is printed as one line, whatever is in it" (lines: List<Text>) {
  printed = printable(lines)
  expect printed.count("\n") == lines.size
  expect printed.chars.all(c => c == '\n' or not c.is_unsafe_to_print())
}

// A name that's quoted from a record may have these words in it, as most certifiers' names do.
test "our own words never pass judgement on the meat" (finding: Finding) {
  words = statement(finding).lower_ascii()
  quoted = "{finding}".lower_ascii()
  for word in ["halal", "haram"] { expect words.count(word) <= quoted.count(word) }
}
