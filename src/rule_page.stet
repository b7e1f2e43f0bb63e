// All that a rule's screen shows. It's one query, so that its parts always agree.
import server/backend { User }
import ../share/questions { Case, Heading, Intent, Note, Wording }
import ../share/reading { Choice, ReaderRole, Status }
import ./access
import ./access { RuleAction, Viewer }
import ./account
import ./results
import ./results { Results }
import ./state { Round, RoundKey, Sheet, State }

pub data ShownRound { number: Int, wording: Wording, cases: List<Case>, opened_at: Moment }

pub data Reader { key id: Text, name: Text, role: ReaderRole, answered: Int }
pub data OwnAnswer { choice: Choice?, note: Note }
pub data OwnSheet { answers: List<OwnAnswer>, marked_words: List<Int> }

// What this viewer gets of the round. While it's open, only its analyst has the intentions.
pub type Stage = answering(OwnSheet) | watching(List<Intent>?) | closed(Results) | put_away

// `statuses` has one for each of the rule's rounds, in order.
pub data RulePage {
  id: Text,
  heading: Heading,
  analyst: Text,
  is_archived: Bool,
  statuses: List<Status>,
  round: ShownRound,
  earlier_wording: Text?,
  readers: List<Reader>,
  stage: Stage,
  actions: List<RuleAction>,
}

// Shows the latest round, unless `number` asks for another.
export query show(user: User, db: State, id: Text, number: Int?) -> RulePage {
  viewer = access.viewer(user)
  rule = access.rule(db, viewer, id)
  key: RoundKey = (copy id, number else rule.latest_round)
  round = access.round(db, viewer, key)
  RulePage {
    id,
    heading: rule.heading,
    analyst: account.name_of(db, rule.analyst_id),
    is_archived: rule.is_archived,
    statuses: db.rounds.all().under(id).keys().map(each_key => db.status(each_key)),
    round: ShownRound {
      number: key.1,
      wording: round.wording,
      cases: round.cases,
      opened_at: round.opened_at,
    },
    earlier_wording: db.rounds.get((copy id, key.1 - 1))?.wording,
    readers: readers(db, viewer, key),
    stage: stage(db, viewer, key, round),
    actions: RuleAction.all.filter(action => access.refusal(viewer, rule, action) is none),
  }
}

// Lists the developers and then the testers, each by name.
fn readers(db: State, viewer: Viewer, key: RoundKey) -> List<Reader> {
  named = access.progress(db, viewer, key).map(it => Reader {
    id: it.reader_id,
    name: account.name_of(db, it.reader_id),
    role: it.role,
    answered: it.answered,
  })

  named.sorted_by(reader => (Int(reader.role), reader.name.lower_ascii()))
}

fn stage(db: State, viewer: Viewer, key: RoundKey, round: Round) -> Stage {
  if results.of_round(db, viewer, key) is some(shown) { return :closed(shown) }
  if db.status(key) is not :open { return :put_away }
  if not access.may_answer(viewer, round) { return :watching(access.intentions(db, viewer, key)) }
  :answering(own_sheet(access.own_sheet(db, viewer, key), round.cases.size))
}

fn own_sheet(saved: Sheet?, case_count: Size) -> OwnSheet {
  OwnSheet {
    answers: List.filled_by(case_count, case => OwnAnswer {
      choice: saved?.reading.choices.get(case),
      note: saved?.note(case) else "",
    }),
    marked_words: saved?.marked_words.keys() else [],
  }
}
