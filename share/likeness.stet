// When two texts count as the same. What's pasted from a document may have no-break spaces, and
// characters that can't be seen at all.
import unicode

// Texts have the same key if they differ only in capitals, the width of a gap, or what's invisible.
pub fn key(text: Str) -> Text {
  var visible = ""
  for char in text.chars {
    if char.is_space() or not is_invisible(char) { visible.push_char(char) }
  }

  unicode.name_key(unicode.words(visible).join(" "))
}

fn is_invisible(char: Char) -> Bool {
  unicode.is_default_ignorable(char) or char is '\u{0}'..='\u{1f}' | '\u{7f}'..='\u{9f}'
}
