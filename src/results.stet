// What a closed round shows.
part proofs/results

import server/private_rows { Private }
import ../share/questions { Intent }
import ../share/reading { Choice, Finding, ReaderRole, Verdict, listing_order }
import ../share/words
import ./access
import ./access { Viewer }
import ./account
import ./judging
import ./judging { Vote }
import ./state { RoundKey, Sheet, State, unlock, vote_on }

// What one reader said about one case, which may be a choice, a note or both.
pub data Response { key reader_id: Text, name: Text, role: ReaderRole, choice: Choice?, note: Text }

pub data CaseResult { intent: Intent, finding: Finding, responses: List<Response> }

pub data Doubt { key phrase: Text, readers: List<Text> }

// What readers marked as unclear. The phrases that most of them marked come first.
pub data Doubts { marks_by_word: List<Int>, phrases: List<Doubt> }

pub data Results {
  verdict: Verdict,
  closed_by: Text,
  closed_at: Moment,
  cases: List<CaseResult>,
  doubts: Doubts,
}

data NamedSheet { reader_id: Text, name: Text, sheet: Sheet }

// Whether these are the results of this round, which has closed.
pub spec fn Results.are_of(self, db: State, key: RoundKey) -> Bool {
  db.closings.row(key)?.verdict == @verdict
    and db.intents_in(key) is some(intents)
    and @cases.size == intents.size
    and every case in 0..intents.size {
      @cases[case].intent == intents[case]
        and @cases[case].finding == judging.finding(intents[case].outcome, db.votes_in(key, case))
        and is_permutation(@cases[case].responses, responses_in(db, key, case))
    }
}

spec fn responses_in(db: State, key: RoundKey, case: Int) -> [Response] {
  db.sheets_in(key).map(stored => response_on(db, stored, case)).filter(says_something)
}

spec fn says_something(response: Response) -> Bool {
  response.choice is not none or not response.note.is_blank()
}

spec fn response_on(db: State, stored: Private<Sheet>, case: Int) -> Response {
  sheet = unlock(stored)
  Response {
    reader_id: stored.owner,
    name: db.names.row(stored.owner) else "",
    role: sheet.reading.role,
    choice: sheet.reading.choices.get(case),
    note: sheet.notes.get(case) else "",
  }
}

// Returns none if the viewer may not see them.
pub fn of_round(db: State, viewer: Viewer, key: RoundKey) -> Results? {
  claim if succeeds and result is some(shown) { shown.are_of(db, key) }

  revealed = try access.revealed(db, viewer, key)
  sheets = revealed.sheets.map(((reader_id, sheet)) => NamedSheet {
    reader_id,
    name: account.name_of(db, reader_id),
    sheet,
  })

  in_order = sheets.sorted_by(it => listing_order(it.sheet.reading.role, it.name))
  intents = revealed.intents
  cases = List.filled_by(intents.size, case => CaseResult {
    intent: intents[case],
    finding: judging.finding(intents[case].outcome, sheets.filter_map(it => it.vote(case))),
    responses: responses(in_order, case),
  })

  prove every case in 0..intents.size {
    sheets.filter_map(it => it.vote(case)) == db.votes_in(key, case)
      and is_permutation(responses(in_order, case), responses_in(db, key, case))
  } by {
    votes_are_the_rounds(db, key, sheets, case)
    responses_are_the_rounds(db, key, sheets, in_order, case)
  }

  Results {
    verdict: revealed.closing.verdict,
    closed_by: account.name_of(db, revealed.closing.closed_by),
    closed_at: revealed.closing.closed_at,
    cases,
    doubts: doubts(access.round(db, viewer, key).wording, in_order),
  }
}

fn NamedSheet.vote(self, case: Int) -> Vote? {
  Vote { role: @sheet.reading.role, choice: try @sheet.reading.choices.get(case) }
}

fn responses(sheets: [NamedSheet], case: Int) -> List<Response> {
  claim identical(result, sheets.map(it => it.response(case)).filter(says_something))

  sheets.map(it => it.response(case)).filter(it => it.choice is not none or not it.note.is_blank())
}

fn NamedSheet.response(self, case: Int) -> Response {
  (choice, note) = (@sheet.reading.choices.get(case), @sheet.note(case))
  Response { reader_id: @reader_id, name: @name, role: @sheet.reading.role, choice, note }
}

fn doubts(wording: Str, sheets: [NamedSheet]) -> Doubts {
  all_words = words.split(wording)
  var readers_by_phrase = Map<Text, List<Text>>()
  for named in sheets {
    for phrase in Set.of(words.phrases(all_words, named.sheet.marked_words)) {
      readers_by_phrase.get_or_insert(phrase, []).push(named.name)
    }
  }

  phrases = readers_by_phrase.map((phrase, readers) => Doubt { phrase, readers })
  Doubts {
    marks_by_word: List.filled_by(all_words.size, word => {
      sheets.count(it => it.sheet.marked_words.has(word))
    }),
    phrases: phrases.sorted_by(doubt => -Int(doubt.readers.size)),
  }
}
