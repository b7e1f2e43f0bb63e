// What a developer or a tester does in an open round. Each call is saved on their own sheet.
import calls { Edit }
import server/backend { Tx }
import server/private_rows { Private }
import ../share/questions { Case, Note }
import ../share/reading { Choice }
import ../share/roles
import ../share/words
import ./access
import ./judging { Reading }
import ./state { RoundKey, Sheet, State, vote_on }

// A round never changes, so its number says just which wording and cases the reader was shown.
pub data CaseRef { rule_id: Text, round: Int, case: Int }

fn CaseRef.round_key(self) -> RoundKey { (copy @rule_id, @round) }

// The caller's sheet as it stands, if they may answer this round.
spec fn open_sheet(db: State, tx: Tx, key: RoundKey) -> Sheet? {
  role = try roles.with_rank(tx.role).as_reader()
  round = try db.rounds.row(key)
  if round.analyst_id == tx.user_id or db.closings.row(key) is not none { return none }
  unanswered = Reading { role, choices: Map() }
  sheet = db.sheet_of(key, tx.user_id) else return Sheet { reading: unanswered }
  if sheet.has_cleared or not sheet.reading.choices.is_empty() { return sheet }
  Sheet { ..sheet, reading: unanswered }
}

// A choice of none clears the answer.
export mutation choose(edit db: State, edit tx: Tx, at: CaseRef, choice: Choice?) {
  spec key = (copy at.rule_id, at.round)

  // Whether it's accepted has nothing to do with what's intended, or with what others have said.
  claim if (old db).is_sound() {
    succeeds
      == (open_sheet(old db, old tx, key) is not none
        and (old db).rounds.row(key) is some(round)
        and 0 <= at.case < round.cases.size
        and if choice is some(chosen) { round.offers(at.case, chosen) })
  }

  // It's saved as it was made, and the rest of the sheet stays as it was.
  claim if succeeds and (old db).is_sound() {
    open_sheet(old db, old tx, key) is some(was)
      and open_sheet(db, tx, key) is some(now)
      and now.reading.role == was.reading.role
      and now.notes == was.notes
      and now.marked_words == was.marked_words
      and every case: Int {
        now.reading.choices.get(case)
          == if case == at.case { choice } else { was.reading.choices.get(case) }
      }
  }

  claim db.sheets.differs_only_at((old db).sheets, (key.0, key.1, tx.user_id))
  claim identical(db, State { ..old db, sheets: db.sheets })

  // Clearing a case that has no answer changes nothing.
  spec earlier = (old db).sheet_of(key, old tx.user_id)?.reading.choices.get(at.case)
  claim if choice is none and earlier is none { identical(db, old db) }

  // The harm to avoid is an answer that was taken back, and still has a say in the results.
  claim if succeeds and choice is none and (old db).is_sound() {
    every stored in db.sheets_in(key) {
      if stored.owner == tx.user_id { vote_on(stored, at.case) is none }
    }
  }

  var sheet = access.sheet_to_fill(db, access.actor(tx), at.round_key())
  case = case_at(db, tx, at)
  if choice is some(:outcome(position)) and not (0 <= position < case.outcomes.size) {
    fail calls.invalid("That isn't one of this case's outcomes.")
  }

  if choice is some(chosen) {
    sheet.reading.choices[at.case] = chosen
  } else {
    _ = sheet.reading.choices.swap_remove(at.case) else return
    sheet.has_cleared = true
  }

  save(edit db, tx, at.round_key(), sheet)
}

// A blank note removes the one that was there.
export mutation explain(edit db: State, edit tx: Tx, at: CaseRef, note: Edit<Note>) -> Note {
  spec key = (copy at.rule_id, at.round)
  claim if succeeds and (old db).is_sound() {
    open_sheet(old db, old tx, key) is some(was)
      and db.sheet_of(key, tx.user_id) is some(now)
      and now.reading == was.reading
      and now.marked_words == was.marked_words
      and every case: Int {
        now.notes.get(case) == if case == at.case { some(result) } else { was.notes.get(case) }
      }
  }

  claim db.sheets.differs_only_at((old db).sheets, (key.0, key.1, tx.user_id))

  var sheet = access.sheet_to_fill(db, access.actor(tx), at.round_key())
  _ = case_at(db, tx, at)
  new_note = note.over(sheet.note(at.case))
  sheet.notes[at.case] = new_note
  save(edit db, tx, at.round_key(), sheet)
  new_note
}

pub data WordRef { rule_id: Text, round: Int, word: Int }

// Marks a word of the wording as unclear, or takes the mark away.
export mutation mark(edit db: State, edit tx: Tx, at: WordRef, is_marked: Bool) {
  spec round = (copy at.rule_id, at.round)
  claim if succeeds and (old db).is_sound() {
    open_sheet(old db, old tx, round) is some(was)
      and db.sheet_of(round, tx.user_id) is some(now)
      and now.reading == was.reading
      and now.notes == was.notes
      and every word: Int {
        now.marked_words.has(word)
          == if word == at.word { is_marked } else { was.marked_words.has(word) }
      }
  }

  claim db.sheets.differs_only_at((old db).sheets, (round.0, round.1, tx.user_id))

  actor = access.actor(tx)
  key: RoundKey = (copy at.rule_id, at.round)
  var sheet = access.sheet_to_fill(db, actor, key)
  if not (0 <= at.word < words.split(access.round(db, actor, key).wording).size) {
    fail calls.not_found("There's no such word.")
  }

  if is_marked { sheet.marked_words.add(at.word) } else { sheet.marked_words.swap_remove(at.word) }
  save(edit db, tx, key, sheet)
}

fn case_at(db: State, tx: Tx, at: CaseRef) -> Case {
  round = access.round(db, access.actor(tx), at.round_key())
  round.cases.get(at.case) else fail calls.not_found("There's no such case.")
}

fn save(edit db: State, tx: Tx, key: RoundKey, take sheet: Sheet) {
  spec was = db
  db.sheets.put((copy key.0, key.1, copy tx.user_id), Private(tx.user_id, sheet))
  proof db.verdicts_outlast(was, (key.0, key.1, tx.user_id))
}
