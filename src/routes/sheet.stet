// The serving line's cards as plain text, for a steward to print.
part of serving_line

fn sheet(served_at: Meal, line: LineView) -> Text {
  var text = ""
  for each in sheet_lines(served_at, line) { add_line(edit text, each) }
  text
}

fn sheet_lines(served_at: Meal, line: LineView) -> List<Text> {
  heading =
    "{served_at.date} {served_at.sitting.name}, revision {line.revision}, {line.status.name}"
  var lines: List<Text> = [heading]
  for card in line.cards { lines += ["", card.name] + warning_lines(card.allergens) }
  if not line.do_not_serve.is_empty() {
    lines += ["", "Do not serve: {line.do_not_serve.join(", ")}"]
  }

  lines
}

// Rule 1. Without its `unknown`, a card would seem to be free of what nobody has checked for.
fn warning_lines(declared: Declaration) -> List<Text> {
  lines = list_line("Contains", declared.contains)
    + list_line("May contain", declared.may_contain)
    + list_line("Unknown", declared.unknown)
  if lines.is_empty() { ["No allergens"] } else { lines }
}

fn list_line(title: Str, listed: [Allergen]) -> List<Text> {
  if listed.is_empty() { return [] }
  ["{title}: {listed.map(printed_name).join(", ")}"]
}

fn printed_name(allergen: Allergen) -> Text { allergen.name.replace("_", " ") }

// Adds just one line, whatever is in it.
fn add_line(edit text: Text, line: Str) {
  for each in line.chars {
    text.push_char(if is_control_or_break(each) { ' ' } else { each })
  }

  text.push_char('\n')
}

fn is_control_or_break(character: Char) -> Bool {
  character is '\u{0}'..='\u{1f}' | '\u{7f}'..='\u{9f}' | '\u{2028}' | '\u{2029}'
}
