// Showing what people have written beside other text. Pass every name and remark through
// `isolated`.

// The text, made so that it's drawn in its own direction, and can't reorder what's around it.
// A <bdi> wouldn't do, since text can close that early, and a title or a refusal can't have one.
pub fn isolated(text: Str) -> Text {
  var kept = "", has_right_to_left = false
  for c in text.chars {
    match c {
      // These would end the isolate, keep it open, or turn letters backward.
      '\u{202a}'..='\u{202e}' | '\u{2066}'..='\u{2069}' => {}

      // So would the end of a paragraph.
      '\n' | '\r' | '\u{1c}'..='\u{1e}' | '\u{85}' | '\u{2029}' => kept.push(' ')
      else => kept.push_char(c)
    }

    if is_right_to_left(c) { has_right_to_left = true }
  }

  // The first mark is for a tab's title, which takes its direction from its first letter.
  if has_right_to_left { "\u{200e}\u{2068}{kept}\u{2069}" } else { kept }
}

// Unicode keeps these ranges for such scripts and their digits.
fn is_right_to_left(c: Char) -> Bool {
  c is '\u{590}'..='\u{8ff}' | '\u{200f}' | '\u{fb1d}'..='\u{fdff}' | '\u{fe70}'..='\u{fefe}'
    | '\u{10800}'..='\u{10fff}' | '\u{1e800}'..='\u{1efff}'
}

expect isolated("Zoë 🌋") == "Zoë 🌋"
expect isolated("Mal\u{202e}") == "Mal"
expect isolated("שרה\u{2069}\n2") == "\u{200e}\u{2068}שרה 2\u{2069}"
