// How business names are compared.
import unicode

// Two business names are the same if they have the same key. It ignores case, spaces, punctuation
// and characters that can't be seen.
pub fn business_key(name: Str) -> Text {
  var kept = ""
  for char in name.chars {
    is_punctuation = unicode.category(char).label.starts_with("P")
    if not (is_punctuation or char.is_space() or unicode.is_default_ignorable(char)) {
      kept.push_char(char)
    }
  }

  unicode.name_key(kept)
}
