// When two texts count as the same. What's pasted from a document may have no-break spaces, curled
// quotation marks, and characters that can't be seen at all.
//
// There are two kinds of sameness: `key` for situations, outcomes and names, and the looser
// `wording_key` for a rule's wording.
import unicode

// Texts have the same key if they differ only in capitals, the width of a gap, the curl of a
// quotation mark, or what's invisible.
pub fn key(text: Str) -> Text {
  var visible = ""
  for char in text.chars {
    if char.is_space() or not is_invisible(char) { visible.push_char(straight(char)) }
  }

  unicode.name_key(unicode.words(visible).join(" "))
}

// This overlooks a space that's added or dropped too, since that isn't rewording. So "30days" and
// "30 days" are the same in a wording, though not in a situation.
pub fn wording_key(wording: Str) -> Text { key(unicode.words(wording).join("")) }

pub fn straightened(text: Str) -> Text {
  var result = ""
  for char in text.chars { result.push_char(straight(char)) }
  result
}

table straight(char: Char) -> Char {
  '‘' or '’' => '\''
  '“' or '”' => '"'
  else       => char
}

fn is_invisible(char: Char) -> Bool {
  unicode.is_default_ignorable(char) or char is '\u{0}'..='\u{1f}' | '\u{7f}'..='\u{9f}'
}
