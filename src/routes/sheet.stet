// The serving line's cards as plain text, for a steward to print.
part of serving_line

fn sheet(served_at: Meal, line: LineView) -> Text {
  // Rule 13. The names have no part in how many lines there are.
  claim break_count(result) == line_count(line)
  claim utf8_chars(result) == sheet_lines(served_at, line).flat_map(each => as_printed(each))

  var text = ""
  lines = sheet_lines(served_at, line)
  for at, each in lines {
    invariant break_count(text) == at

    add_line(edit text, each)
  }

  text
}

fn sheet_lines(served_at: Meal, line: LineView) -> List<Text> {
  claim result.size == line_count(line)

  // Rule 12. Each of the line's cards has a block, in order, and the count leaves room for no
  // other.
  claim every at, card in line.cards {
    start = 1 + line.cards[..at].sum(each => card_height(each.allergens))
    result[start..start + card_height(card.allergens)]
      == ["", card.name] + warning_lines(card.allergens)
  }

  heading =
    "{served_at.date} {served_at.sitting.name}, revision {line.revision}, {line.status.name}"
  var lines: List<Text> = [heading]
  for card in line.cards { lines += ["", card.name] + warning_lines(card.allergens) }
  if not line.do_not_serve.is_empty() {
    lines += ["", "Do not serve: {line.do_not_serve.join(", ")}"]
  }

  lines
}

// Rule 1. Without its `unknown`, a card would seem to be free of what nobody has checked for.
fn warning_lines(declared: Declaration) -> List<Text> {
  claim result.size == card_height(declared) - 2
  claim every known: Warnings {
    if declared.warns_of(known) and result.has("No allergens") {
      every allergen: Allergen { known.is_free_of(allergen) }
    }
  }

  lines = list_line("Contains", declared.contains)
    + list_line("May contain", declared.may_contain)
    + list_line("Unknown", declared.unknown)
  if lines.is_empty() { ["No allergens"] } else { lines }
}

fn list_line(title: Str, listed: [Allergen]) -> List<Text> {
  if listed.is_empty() { return [] }
  ["{title}: {listed.map(printed_name).join(", ")}"]
}

fn printed_name(allergen: Allergen) -> Text { allergen.name.replace("_", " ") }

// Adds just one line, whatever is in it.
fn add_line(edit text: Text, line: Str) {
  claim utf8_chars(text) == utf8_chars(old text) + as_printed(line)
  claim break_count(text) == break_count(old text) + 1

  characters = line.char_list()
  for at, each in characters {
    invariant utf8_chars(text) == utf8_chars(old text) + utf8_chars(line)[..at].map(blanked)

    printed = if is_control_or_break(each) { ' ' } else { each }
    proof utf8_push(text, Int(printed))
    text.push_char(printed)
  }

  proof utf8_push(text, 10)
  text.push_char('\n')
}

fn is_control_or_break(character: Char) -> Bool {
  character is '\u{0}'..='\u{1f}' | '\u{7f}'..='\u{9f}' | '\u{2028}' | '\u{2029}'
}

// This counts all that Unicode lets end a line or a paragraph.
spec fn break_count(text: [u8]) -> Int {
  utf8_chars(text).count(point => point is 0x0a..=0x0d | 0x1c..=0x1e | 0x85 | 0x2028 | 0x2029)
}

spec fn line_count(line: LineView) -> Int {
  last_block = if line.do_not_serve.is_empty() { 0 } else { 2 }
  1 + line.cards.sum(card => card_height(card.allergens)) + last_block
}

// A card takes an empty line, one for its name, and at least one for its allergens.
spec fn card_height(declared: Declaration) -> Int {
  2 + max(
    1,
    Int(declared.contains.size > 0)
      + Int(declared.may_contain.size > 0)
      + Int(declared.unknown.size > 0),
  )
}

spec fn as_printed(line: [u8]) -> List<Int> { utf8_chars(line).map(blanked) + [0x0a] }

spec fn blanked(point: Int) -> Int {
  if point < 0x20 or 0x7f <= point < 0xa0 or point is 0x2028 | 0x2029 { 0x20 } else { point }
}
