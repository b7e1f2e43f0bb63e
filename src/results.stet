// What a closed round shows.
import ../share/questions { Intent }
import ../share/reading { Choice, Finding, ReaderRole, Verdict }
import ../share/words
import ./access
import ./access { Viewer }
import ./account
import ./judging
import ./judging { Vote }
import ./state { RoundKey, Sheet, State }

// What one reader said about one case, which may be a choice, a note or both.
pub data Response { key reader_id: Text, name: Text, role: ReaderRole, choice: Choice?, note: Text }

pub data CaseResult { intent: Intent, finding: Finding, responses: List<Response> }

pub data Doubt { key phrase: Text, readers: List<Text> }

// What readers marked as unclear. The phrases that most of them marked come first.
pub data Doubts { marks_by_word: List<Int>, phrases: List<Doubt> }

pub data Results {
  verdict: Verdict,
  closed_by: Text,
  closed_at: Moment,
  cases: List<CaseResult>,
  doubts: Doubts,
}

data NamedSheet { reader_id: Text, name: Text, sheet: Sheet }

// Returns none if the viewer may not see them.
pub fn of_round(db: State, viewer: Viewer, key: RoundKey) -> Results? {
  revealed = try access.revealed(db, viewer, key)
  sheets = revealed.sheets
    .map(((reader_id, sheet)) => NamedSheet {
      reader_id,
      name: account.name_of(db, reader_id),
      sheet,
    })
    .sorted_by(it => (Int(it.sheet.reading.role), it.name.lower_ascii()))
  intents = revealed.intents
  Results {
    verdict: revealed.closing.verdict,
    closed_by: account.name_of(db, revealed.closing.closed_by),
    closed_at: revealed.closing.closed_at,
    cases: List.filled_by(intents.size, case => case_result(case, intents[case], sheets)),
    doubts: doubts(access.round(db, viewer, key).wording, sheets),
  }
}

fn case_result(case: Int, intent: Intent, sheets: [NamedSheet]) -> CaseResult {
  responses = sheets.filter_map(it => it.response(case))
  votes = responses.filter_map(it => it.choice.map(choice => Vote { role: it.role, choice }))
  CaseResult { intent, finding: judging.finding(intent.outcome, votes), responses }
}

fn NamedSheet.response(self, case: Int) -> Response? {
  (choice, note) = (@sheet.reading.choices.get(case), @sheet.note(case))
  if choice is none and note.is_blank() { return none }
  Response { reader_id: @reader_id, name: @name, role: @sheet.reading.role, choice, note }
}

fn doubts(wording: Str, sheets: [NamedSheet]) -> Doubts {
  all_words = words.split(wording)
  var readers_by_phrase = Map<Text, List<Text>>()
  for named in sheets {
    for phrase in Set.of(words.phrases(all_words, named.sheet.marked_words)) {
      readers_by_phrase.get_or_insert(phrase, []).push(named.name)
    }
  }

  phrases = readers_by_phrase.map((phrase, readers) => Doubt { phrase, readers })
  Doubts {
    marks_by_word: List.filled_by(all_words.size, word => {
      sheets.count(it => it.sheet.marked_words.has(word))
    }),
    phrases: phrases.sorted_by(doubt => -Int(doubt.readers.size)),
  }
}
