// All that a rule's screen shows. It's one query, so that its parts always agree.
part proofs/rule_page

import time
import server/backend { User }
import ../share/questions { Case, Heading, Intent, Note, Wording }
import ../share/reading { Choice, ReaderRole, Status, listing_order }
import ../share/roles
import ../share/turnout { Progress }
import ./access
import ./access { RuleAction, Viewer }
import ./account
import ./privacy
import ./results
import ./results { Results }
import ./state { Round, RoundKey, Sheet, State }

pub data ShownRound {
  number: Int,
  wording: Wording,
  cases: List<Case>,
  opened_at: Moment,
  due: time.Date?,
}

pub data Reader { key id: Text, name: Text, role: ReaderRole, answered: Int }

// `role` is the one that they were named in, until they've answered.
pub data NamedReader { key id: Text, name: Text, role: ReaderRole, answered: Int, is_excused: Bool }

pub data OwnAnswer { choice: Choice?, note: Note }
pub data OwnSheet { answers: List<OwnAnswer>, marked_words: List<Int> }

// What this viewer gets of the round. While it's open, only its analyst has the intentions.
pub type Stage = answering(OwnSheet) | watching(List<Intent>?) | closed(Results) | put_away

// `statuses` has one for each of the rule's rounds, in order.
pub data RulePage {
  id: Text,
  heading: Heading,
  analyst: Text,
  is_archived: Bool,
  statuses: List<Status>,
  round: ShownRound,
  earlier_wording: Text?,
  readers: List<Reader>,
  named: List<NamedReader>,
  stage: Stage,
  actions: List<RuleAction>,
}

spec fn ShownRound.is_saved_at(self, db: State, key: RoundKey) -> Bool {
  db.rounds.row(key) is some(round)
    and @number == key.1
    and @wording == round.wording
    and @cases == round.cases
    and @due == db.due_dates.row(key)
}

// Whether this is all that the user may have of the round, and nothing else.
spec fn Stage.is_for(self, user: User, db: State, key: RoundKey) -> Bool {
  rule = db.rulebook.row(key.0) else return false
  round = db.rounds.row(key) else return false
  is_open = db.closings.row(key) is none
  is_put_away = db.closings.row((key.0, rule.latest_round)) is none and rule.analyst_id != user.id
  is_reader = roles.with_rank(user.role) is :developer | :tester and round.analyst_id != user.id
  match self {
    :answering(own) =>
      is_open and is_reader and own.is_copy_of(db.sheet_of(key, user.id), round.cases.size)
    :watching(intents) => is_open
      and not is_reader
      and intents == if round.analyst_id == user.id { db.intents_in(key) } else { none }
    :closed(shown) => not is_open and not is_put_away and shown.are_of(db, key)
    :put_away => not is_open and is_put_away
  }
}

spec fn OwnSheet.is_copy_of(self, sheet: Sheet?, case_count: Int) -> Bool {
  @answers.size == case_count
    and (every case, answer in @answers {
      answer.choice == sheet?.reading.choices.get(case)
        and answer.note == (sheet?.notes.get(case) else "")
    })
    and every word: Int {
      @marked_words.has(word) == (sheet?.marked_words.has(word) else false)
    }
}

spec fn as_progress(reader: Reader) -> Progress {
  Progress { reader_id: reader.id, role: reader.role, answered: reader.answered }
}

// Shows the latest round, unless `number` asks for another.
export query show(user: User, db: State, id: Text, number: Int?) -> RulePage {
  spec asked = (copy id, number else db.rulebook.row(id)?.latest_round else 0)
  spec has_role = roles.with_rank(user.role) is not :waiting
  claim if db.is_sound() { succeeds == (has_role and db.rounds.row(asked) is not none) }
  claim if succeeds { result.round.is_saved_at(db, asked) }
  claim if succeeds and db.is_sound() { result.stage.is_for(user, db, asked) }
  claim if succeeds {
    is_permutation(result.readers.map(as_progress), access.turnout(db, asked))
  }

  claim if succeeds and db.is_sound() {
    result.statuses.size == db.rulebook.row(id)?.latest_round
      and every i, status in result.statuses { db.stands_at((id, i + 1), status) }
  }

  viewer = access.viewer(user)
  rule = access.rule(db, viewer, id)
  key: RoundKey = (copy id, number else rule.latest_round)
  round = access.round(db, viewer, key)
  turnout = readers(db, viewer, key)
  RulePage {
    id,
    heading: rule.heading,
    analyst: account.analyst_of(db, rule),
    is_archived: rule.is_archived,
    statuses: db.statuses(id),
    round: ShownRound {
      number: key.1,
      wording: round.wording,
      cases: round.cases,
      opened_at: round.opened_at,
      due: db.due_dates.get(key),
    },
    earlier_wording: db.rounds.get((copy id, key.1 - 1))?.wording,
    named: named_readers(db, key, turnout),
    readers: turnout,
    stage: stage(db, viewer, key, round),
    actions: RuleAction.all.filter(action => access.refusal(viewer, rule, action) is none),
  }
}

fn readers(db: State, viewer: Viewer, key: RoundKey) -> List<Reader> {
  claim is_permutation(result.map(as_progress), access.turnout(db, key))

  named = access.progress(db, viewer, key).map(it => Reader {
    id: it.reader_id,
    name: account.name_of(db, it.reader_id),
    role: it.role,
    answered: it.answered,
  })

  spec unsorted = named
  prove unsorted.map(as_progress) == access.turnout(db, key)
  in_order = named.sorted_by(reader => listing_order(reader.role, reader.name))
  proof permutation_map(in_order, unsorted, as_progress)
  in_order
}

fn named_readers(db: State, key: RoundKey, turnout: [Reader]) -> List<NamedReader> {
  roster = db.rosters.get(key) else return []
  begun = Map.of(turnout, reader => (copy reader.id, (reader.role, reader.answered)))
  named = roster.readers.map((id, naming) => {
    (role, answered) = begun.get(id) else (naming.role, 0)
    NamedReader { id, name: account.name_of(db, id), role, answered, is_excused: naming.is_excused }
  })

  named.sorted_by(reader => listing_order(reader.role, reader.name))
}

fn stage(db: State, viewer: Viewer, key: RoundKey, round: Round) -> Stage {
  if results.of_round(db, viewer, key) is some(shown) { return :closed(shown) }
  if db.status(key) is not :open { return :put_away }
  if not access.may_answer(viewer, round) { return :watching(access.intentions(db, viewer, key)) }
  :answering(own_sheet(access.own_sheet(db, viewer, key), round.cases.size))
}

fn own_sheet(saved: Sheet?, case_count: Size) -> OwnSheet {
  claim result.is_copy_of(saved, case_count)

  OwnSheet {
    answers: List.filled_by(case_count, case => OwnAnswer {
      choice: saved?.reading.choices.get(case),
      note: saved?.note(case) else "",
    }),
    marked_words: saved?.marked_words.keys() else [],
  }
}
