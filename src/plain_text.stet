// Which text is drawn as it's saved. Wording and Note can't say this in a `where`, since what was
// saved before the rule has to stay readable.
import calls

fn is_override(char: Char) -> Bool { char is '\u{202d}' | '\u{202e}' }

fn is_hidden_control(char: Char) -> Bool {
  char is '\u{0}'..='\u{1f}' | '\u{7f}'..='\u{9f}' and char is not '\t' | '\n' | '\r'
}

pub fn is_plain(text: Str) -> Bool {
  for char in text.chars {
    if is_override(char) or is_hidden_control(char) { return false }
  }

  true
}

// `what` is "wording" or "note".
pub fn check(text: Str, what: Str) {
  claim succeeds == is_plain(text)

  if is_plain(text) { return }
  why: Str = if text.chars.any(is_override) {
    "a direction override, which can draw it in a different order"
  } else {
    "a control character, which can't be seen"
  }

  fail calls.invalid("That {what} has {why}. Type it again, without pasting it.")
}
