// The proof that a misread wording is never asked again trusts `wording_key`, so this is its check.
import ../src/helpers { retyped }

const gaps: List<Text> = ["", " ", "  ", "\n", "\t", "\u{a0}", "\u{202f}", "\u{3000}", "\u{200b}"]

test "no change of spaces or capitals is a rewording" (changes: List<(u8, Bool)>) {
  var typed = ""
  for position, letter in ["p", "a", "y", "é", "1", "0", "%", "."] {
    (gap, is_capital) = changes.get(position) else (0, false)
    typed.add(gaps[gap % gaps.size])
    typed.add(if is_capital { unicode.upper(letter) } else { letter })
  }

  expect wording_key(typed) == wording_key("Pay é 10%.")
}

test "nothing that can't be seen is a rewording" (changes: List<u8>) {
  expect wording_key(retyped("Pay é 10%.", changes)) == wording_key("Pay é 10%.")
}

test "no curling of quotation marks is a rewording" (changes: List<u8>) {
  expect wording_key(retyped(`"It's" 'due'.`, changes)) == wording_key(`"It's" 'due'.`)
}

test "a quotation mark that's dropped, or is of another kind, is a rewording" {
  expect wording_key(each("Pay the insureds.", "Pay the insured”s.", "Pay the insured`s."))
    != wording_key("Pay the insured's.")
}

test "a pasted no-break space isn't a rewording, and nor is a space that's added or dropped" {
  typed = each("Pay in 30\u{a0}days.", "Pay in 30days.", "Pay in 30 days .")
  expect wording_key(typed) == wording_key("Pay in 30 days.")
}

test "a comma, a digit, a sign or the order of the words is a rewording" {
  reworded = each(
    "Pay A, or B if > 10.",
    "Pay A or B if > 1.0.",
    "Pay A or B if ≥ 10.",
    "Pay B or A if > 10.",
  )
  expect wording_key(reworded) != wording_key("Pay A or B if > 10.")
}
