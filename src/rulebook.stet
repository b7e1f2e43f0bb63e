// The list of rules, and what each is waiting for from the person who's looking.
import fields
import time
import server/backend { User }
import ../share/reading { Status }
import ../share/roles
import ../share/turnout { Turnout }
import ./access
import ./access { Viewer }
import ./account
import ./roster
import ./state { Round, RoundKey, Rule, State }

pub data ListedRule {
  key id: Text,
  title: Text,
  area: Text,
  wording: Text,
  analyst: Text,
  round: Int,
  status: Status,
  due: time.Date?,
  changed_at: Moment,
  is_archived: Bool,
}

pub ListedRule is fields.Fields

pub data Tally { answered: Int, cases: Int }

// `chase` and `move_date` are only waiting for her once the round is overdue, which the page tells
// by the date. `move_date` is for a round that has no named readers to chase.
pub type Step =
  | answer(Tally)
  | close
  | chase
  | move_date
  | reword
  | ask_again
  | close_for_leaver
  | hand_over

pub data Task { key id: Text, rule: ListedRule, step: Step }

pub data Overview { rules: List<ListedRule> = [], tasks: List<Task> = [] }

// Whether the entry has the number, the wording and the status of its rule's latest round.
pub spec fn ListedRule.is_current(self, db: State) -> Bool {
  db.rulebook.row(@id)?.latest_round == @round
    and db.rounds.row((@id, @round))?.wording == @wording
    and db.stands_at((@id, @round), @status)
}

export query overview(user: User, db: State) -> Overview {
  claim if succeeds {
    every entry in result.rules { entry.is_current(db) }
  }

  claim if succeeds {
    every task in result.tasks { task.rule.is_current(db) }
  }

  // The harm to avoid is a rule that's built from its present wording because it looked understood,
  // when only an earlier wording was, or when someone's answer says otherwise.
  claim if succeeds and db.is_sound() {
    every entry in result.rules {
      (every number: Int {
        if db.rounds.row((entry.id, number)) is not none { number <= entry.round }
      })
        and (entry.status is :understood)
          == (db.closings.row((entry.id, entry.round)) is not none
            and db.is_read_alike((entry.id, entry.round)))
    }
  }

  // Everyone who has a role is given every rule, once.
  claim if db.is_sound() { succeeds == (roles.with_rank(user.role) is not :waiting) }
  claim if succeeds { result.rules.all_distinct(entry => copy entry.id) }
  claim if succeeds {
    every id: Text {
      if db.rulebook.row(id) is not none {
        any entry in result.rules { entry.id == id }
      }
    }
  }

  viewer = access.viewer(user)

  // privacy.stet's proof can follow a `map` that reads private rows, but not a loop.
  entries = access.all_rules(db, viewer).map(((id, rule)) => entry_for(db, viewer, id, rule))
  overview_of(entries)
}

data Entry { rule: ListedRule, step: Step? }

fn entry_for(db: State, viewer: Viewer, id: Str, rule: Rule) -> Entry {
  key: RoundKey = (id, rule.latest_round)
  round = db.rounds.get(key) else panic("a rule is saved with its latest round")
  Entry { rule: listed(db, key, rule, round), step: next_step(db, viewer, key, rule, round) }
}

fn overview_of(take entries: List<Entry>) -> Overview {
  var found = Overview {}
  for it in take entries {
    if it.step is some(step) {
      found.tasks.push(Task { id: it.rule.id, rule: it.rule, step })
    }

    found.rules.push(it.rule)
  }

  found.tasks.sort_by(urgency)
  found
}

// The rounds to answer go by their due dates, and those that have none come last.
fn urgency(task: Task) -> Int {
  if task.step is :answer(_) and task.rule.due is some(day) {
    day.day_number()
  } else {
    Int.max_value()
  }
}

export query areas(user: User, db: State) -> List<Text> {
  rules = access.all_rules(db, access.viewer(user))
  in_use = Set.of(rules.map(((_, rule)) => Text(rule.heading.area.trim())))
  in_use.keys().filter(area => not area.is_empty()).sorted()
}

// The `likeness.key` of every situation that any of a rule's rounds has asked about.
export query asked_situations(user: User, db: State, id: Text) -> List<Text> {
  _ = access.rule(db, access.viewer(user), id)
  db.asked_situations(id).keys()
}

pub fn listed(db: State, key: RoundKey, rule: Rule, round: Round) -> ListedRule {
  ListedRule {
    id: key.0,
    title: rule.heading.title,
    area: rule.heading.area.trim(),
    wording: round.wording,
    analyst: account.analyst_of(db, rule),
    round: key.1,
    status: db.status(key),
    due: db.due_dates.get(key),
    changed_at: db.closings.get(key)?.closed_at else round.opened_at,
    is_archived: rule.is_archived,
  }
}

fn next_step(db: State, viewer: Viewer, key: RoundKey, rule: Rule, round: Round) -> Step? {
  status = db.status(key)
  if status is :open and access.may_answer(viewer, round) {
    if not roster.is_asked(db, key, viewer.id) { return none }
    answered = access.own_sheet(db, viewer, key)?.reading.choices.size else 0
    if answered == round.cases.size { return none }
    return :answer(Tally { answered, cases: round.cases.size })
  }

  if rule.is_archived or access.refusal(viewer, rule, :reword) is not none { return none }
  match status {
    :open if is_ready_to_close(db, viewer, key, round) => :close
    :open if not db.due_dates.has(key) => none
    :open => if db.rosters.has(key) { :chase } else { :move_date }
    :misread => :reword
    :too_few_answers => :ask_again
    :understood => none
  }
}

fn is_ready_to_close(db: State, viewer: Viewer, key: RoundKey, round: Round) -> Bool {
  turnout = Turnout { readers: access.progress(db, viewer, key), case_count: round.cases.size }
  turnout.missing_roles().is_empty() and turnout.unfinished(db.awaited_readers(key)).is_empty()
}
