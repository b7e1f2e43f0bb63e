import ./helpers { choice_for }

// A reading is written with a letter for each case: "a" is the first outcome, "?" is "the wording
// doesn't say", and "-" is no answer.
fn reading(role: ReaderRole, letters: Str) -> Reading {
  var choices = Map<Int, Choice>()
  for case, letter in letters.bytes {
    if letter != '-' { choices[case] = choice_for(letter) }
  }

  Reading { role, choices }
}

// The analyst intends "ba".
fn verdict_on(developers: [Str], testers: [Str], is_anyone_missing: Bool = false) -> Verdict {
  readings = developers.map(it => reading(:developer, it)) + testers.map(it => reading(:tester, it))
  verdict([1, 0], readings, is_anyone_missing)
}

test "a developer and a tester who match the analyst throughout understand the rule" {
  expect verdict_on(["ba"], ["ba"]) is :understood
  expect verdict_on(["b-", "ba"], ["ba", "--"]) is :understood
}

test "each role needs one person who answered every case" {
  expect verdict_on([], []) is :too_few_answers
  expect verdict_on(["ba", "ba"], []) is :too_few_answers
  expect verdict_on([], ["ba", "ba"]) is :too_few_answers
  expect verdict_on(["ba"], ["b-", "-a"]) is :too_few_answers
}

test "a named reader who's missing makes the answers too few, unless one of them is wrong" {
  expect verdict_on(["ba"], ["ba"], is_anyone_missing: true) is :too_few_answers
  expect verdict_on(["ba"], ["bb"], is_anyone_missing: true) is :misread
}

test "one different answer is a misreading, even from someone who didn't finish" {
  expect verdict_on(["ba", each("bb", "a-", "-?")], ["ba"]) is :misread
  expect verdict_on([], ["a-"]) is :misread
  expect verdict_on(["ab"], ["ab"]) is :misread
}

// Each letter is one reader's choice, in a case where the analyst intends "a".
fn finding_on(developers: Str, testers: Str) -> Finding {
  votes = developers.bytes.map(it => Vote { role: :developer, choice: choice_for(it) })
    + testers.bytes.map(it => Vote { role: :tester, choice: choice_for(it) })
  finding(0, votes)
}

test "a case that everyone read as intended, or that nobody answered, has nothing to show" {
  expect finding_on("aa", "a")
    == Finding { answered: 3, matching: 3, is_split: false, misreadings: [] }
  expect finding_on("", "")
    == Finding { answered: 0, matching: 0, is_split: false, misreadings: [] }
}

test "a role that's wrong in different ways is a split, and isn't highlighted" {
  expect finding_on("bc", "ab")
    == Finding { answered: 4, matching: 1, is_split: true, misreadings: [] }
}

test "a role that agrees on something else is highlighted, with or without a split" {
  developers = Misreading { role: :developer, choice: :outcome(1), readers: 2 }
  expect finding_on("bb", "a")
    == Finding { answered: 3, matching: 1, is_split: true, misreadings: [copy developers] }

  tester = Misreading { role: :tester, choice: :outcome(1), readers: 1 }
  expect finding_on("bb", "b")
    == Finding { answered: 3, matching: 0, is_split: false, misreadings: [developers, tester] }
  expect finding_on("", "??").misreadings
    == [Misreading { role: :tester, choice: :cannot_tell, readers: 2 }]
}
