// When two texts count as the same. What's pasted from a document may have no-break spaces, curled
// quotation marks, and characters that can't be seen at all.
import unicode

// Texts have the same key if they differ only in capitals, the width of a gap, the curl of a
// quotation mark, or what's invisible.
pub fn key(text: Str) -> Text {
  var visible = ""
  for char in text.chars {
    if char.is_space() or not is_invisible(char) { visible.push_char(straight(char)) }
  }

  unicode.name_key(unicode.words(visible).join(" "))
}

pub fn straightened(text: Str) -> Text {
  var result = ""
  for char in text.chars { result.push_char(straight(char)) }
  result
}

table straight(char: Char) -> Char {
  '‘' or '’' => '\''
  '“' or '”' => '"'
  else       => char
}

fn is_invisible(char: Char) -> Bool {
  unicode.is_default_ignorable(char) or char is '\u{0}'..='\u{1f}' | '\u{7f}'..='\u{9f}'
}
