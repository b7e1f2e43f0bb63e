// A reader marks words by their positions, so the server and the page split a wording alike.

// `gap` is the spaces and line breaks that follow it.
pub data Word { text: Text, gap: Text = "" }

pub fn split(wording: Str) -> List<Word> {
  var words = List<Word>()
  for char in wording.trim().chars {
    if words.last() is none or (not char.is_space() and words.last()?.gap != "") {
      words.push(Word { text: "" })
    }

    edit word = words[words.size - 1]
    if char.is_space() { word.gap.push_char(char) } else { word.text.push_char(char) }
  }

  words
}

// Joins each run of marked words into a phrase, without the punctuation that ends it.
pub fn phrases(words: [Word], marked: Set<Int>) -> List<Text> {
  var found = List<Text>()
  for position, word in words {
    if not marked.has(position) { continue }
    if position > 0 and marked.has(position - 1) {
      found[found.size - 1].add(" {word.text}")
    } else {
      found.push(word.text)
    }
  }

  found.map(phrase => Text(phrase.strip_suffix(".") else phrase.strip_suffix(",") else phrase))
}

expect split(" Pay  €5.\nNow ")
  == [Word { text: "Pay", gap: "  " }, Word { text: "€5.", gap: "\n" }, Word { text: "Now" }]

expect phrases(split("Pay it, if\nit's due."), Set.of([4, 0, 1, 3])) == ["Pay it", "it's due"]

test "splitting a wording loses nothing but the spaces around it" (wording: Text) {
  expect split(wording).map(word => "{word.text}{word.gap}").join("") == wording.trim()
}
