// Which text is drawn as it's saved. Wording and Note can't say this in a `where`, since what was
// saved before the rule has to stay readable.

fn is_override(char: Char) -> Bool { char is '\u{202d}' | '\u{202e}' }

fn is_hidden_control(char: Char) -> Bool {
  char is '\u{0}'..='\u{1f}' | '\u{7f}'..='\u{9f}' and char is not '\t' | '\n' | '\r'
}

pub fn is_plain(text: Str) -> Bool {
  for char in text.chars {
    if is_override(char) or is_hidden_control(char) { return false }
  }

  true
}
