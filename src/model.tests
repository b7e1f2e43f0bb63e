// Plays generated steps on the server and on a plain model of one rule, which is written from
// NOTES.md and shares no code with the server.
import calls { Edit }
import time
import server/scenarios { Checkpoint, checkpoint, kill, move_clock, start, wait }
import ../share/reading { Choice, ReaderRole, Status }
import ../share/roles { Role }
import ./answers { CaseRef, WordRef }
import ./due_dates
import ./helpers { Person, first_admin, sample_rule }
import ./left_behind
import ./main { play }
import ./proposals { NewRule, Proposal, ProposedOutcome }
import ./reminders
import ./roster
import ./rounds
import ./rule_page { RulePage }
import ./rulebook
import ./upkeep

table Who | first_role: Role {
  ann     | :analyst
  amy     | :admin
  dev     | :developer
  tess    | :tester
  dan     | :developer
}

// Whom the analyst names whenever she opens a round.
type Readers = nobody | pair | all_three

table Readers.people(self) -> List<Who> {
  :nobody    => []
  :pair      => [:dev, :tess]
  :all_three => [:dev, :tess, :dan]
}

table Due   | days_ahead: Int? {
  removed   | none
  yesterday | -1
  today     | 0
  tomorrow  | 1
}

type Chase = name(Who) | excuse(Who) | remind | set_due(Due)

// Day 0 is the one on which a scene starts.
fn date_of(day: Int?) -> time.Date? { time.Date.of(2027, 3, 1)?.plus_days(try day) }

// As in `Person.answer`, there's a letter for each case.
table Letters | text: Str {
  abc         | "abc"
  bbc         | "bbc"
  begun       | "a--"
  unsure      | "-?-"
}

// The first two are the same wording.
table Draft | wording: Str                         | meaning: Int | intended: Str {
  original  | "Report a loss within 30 days."      | 0            | "abc"
  retyped   | "report a loss  within 30 DAYS."     | 0            | "bbc"
  reworded  | "Report a loss within 30 work days." | 1            | "bbc"
}

// There's a letter for each case's situation, and for each outcome that they all offer. A capital
// is the same one, retyped.
table Cases | situations: Str | outcomes: Str {
  first     | "pqr"           | "xyz"
  shuffled  | "QPR"           | "XYZ"
  last_new  | "pqs"           | "xyz"
  first_new | "tqr"           | "xyz"
  mixed     | "spr"           | "yxz"
  replaced  | "pqu"           | "oyz"
  all_new   | "uvw"           | "xyz"
  doubled   | "vVw"           | "xyz"
  tripled   | "pPp"           | "xyz"
}

fn Cases.situation(self, case: Int) -> u8 { @situations.lower_ascii()[case] }
fn Cases.outcome(self, choice: u8) -> u8 { @outcomes.lower_ascii()[choice - 'a'] }

fn proposal(draft: Draft, cases: Cases) -> Proposal {
  var written = Proposal { ..sample_rule().proposal, wording: draft.wording }
  for case, letter in cases.situations.bytes {
    written.cases[case].situation = "Loss {Char(letter)}."
    written.cases[case].outcomes =
      List.filled_by(3, id => ProposedOutcome { id, text: "Pay {Char(cases.outcomes[id])}" })
    written.cases[case].intended = Int(draft.intended[case] - 'a')
  }

  written
}

type CaseNumber = Int where 0 <= it < 3

// Steps by one person are often refused, so `hold_round` is there to get to later rounds.
type Step =
  | answer(Who, Letters)
  | clear(Who, CaseNumber)
  | mark(Who)
  | explain(Who)
  | close(Who)
  | reword(Who, Draft, Cases)
  | set_archived(Who, Bool)
  | hand_over(Who)
  | set_role(Who, Role)
  | hold_round(Letters, Letters, Draft, Cases)
  | chase(Who, Chase)
  | next_day
  | crash

type Steps = List<Step> where it.size <= 10

data ModelSheet { role: ReaderRole, letters: List<u8> }

data ModelRound {
  draft: Draft,
  cases: Cases,
  opened_by: Who,
  sheets: Map<Who, ModelSheet> = Map(),
  is_open: Bool = true,
  named: Set<Who> = Set(),
  excused: Set<Who> = Set(),
  due_on: Int? = none,
  reminded_on: Int? = none,
}

fn ModelRound.is_for_everyone(self) -> Bool { @named.size + @excused.size == 0 }

fn ModelRound.answered(self, person: Who) -> Int {
  @sheets.get(person)?.letters.count(letter => letter != '-') else 0
}

fn ModelRound.has_enough(self) -> Bool {
  finishers = @sheets.values().filter(it => not it.letters.has('-')).map(it => it.role)
  finishers.has(:developer)
    and finishers.has(:tester)
    and @named.keys().all(person => @answered(person) == 3)
}

fn ModelRound.status(self) -> Status {
  if @is_open { return :open }
  for _, sheet in @sheets {
    for case, letter in sheet.letters {
      if letter != '-' and letter != @draft.intended[case] { return :misread }
    }
  }

  if @has_enough() { :understood } else { :too_few_answers }
}

// Returns every outcome that a reader chose for this situation.
fn ModelRound.chosen_for(self, situation: u8) -> List<u8> {
  asking = [0, 1, 2].filter(case => @cases.situation(case) == situation)
  given = @sheets.values().flat_map(sheet => asking.map(case => sheet.letters[case]))
  given.filter(letter => letter is 'a'..='c').map(letter => @cases.outcome(letter))
}

data Model {
  roles: List<Role> = Who.all.map(it => it.first_role),
  analyst: Who = :ann,
  is_archived: Bool = false,
  rounds: List<ModelRound> = [],
  readers: Readers,
  day: Int = 0,
  mailed: List<Who> = [],
}

fn Model.can_read(self, person: Who) -> Bool { @roles[Int(person)] is :developer | :tester }

// Returns whether anyone was mailed.
fn Model.mail(edit self, people: [Who]) -> ignorable Bool {
  reached = people.filter(person => @can_read(person))
  @mailed.extend(reached)
  not reached.is_empty()
}

fn Model.open(edit self, draft: Draft, cases: Cases, opened_by: Who) {
  @rounds.push(ModelRound { draft, cases, opened_by, named: Set.of(@readers.people()) })
  @mail(@readers.people())
}

fn Model.is_open(self) -> Bool { @rounds[@rounds.size - 1].is_open }

fn Model.is_in_charge(self, person: Who) -> Bool {
  person == @analyst and @roles[Int(person)] is :analyst | :admin
}

// Returns none if they can't take part in the latest round.
fn Model.reader_role(self, person: Who) -> ReaderRole? {
  if not @is_open() or @rounds[@rounds.size - 1].opened_by == person { return none }
  match @roles[Int(person)] {
    :developer => :developer
    :tester => :tester
    else => none
  }
}

// Returns what the analyst is told, if this round can't be asked.
fn Model.objection(self, draft: Draft, cases: Cases) -> Text? {
  for i, round in @rounds {
    if round.draft.meaning == draft.meaning and round.status() is :misread {
      return "This wording was misread in round {i + 1}. Reword it before you ask again."
    }
  }

  // Every case offers the same outcomes, so each offers what the others intend.
  for (one, other) in [(0, 1), (0, 2), (1, 2)] {
    if cases.situation(one) == cases.situation(other)
        and draft.intended[one] != draft.intended[other] {
      return "Cases {one + 1} and {other + 1} have the same situation, but intend different outcomes."
    }
  }

  for case in 0..3 {
    (offered, intended) = (cases.outcomes.lower_ascii(), cases.outcome(draft.intended[case]))
    for i, round in @rounds {
      chosen = round.chosen_for(cases.situation(case))
      if round.draft.meaning == draft.meaning
          and chosen.any(it => offered.has(it) and it != intended) {
        return "Case {case + 1} was answered differently under this wording in round {i + 1}. Reword the rule if you now mean something else."
      }
    }
  }

  for case in 0..3 {
    if not @rounds.any(it => it.cases.situations.lower_ascii().has(cases.situation(case))) {
      return @objection_to_readers()
    }
  }

  "Readers have seen the answer to every case. Add a new case, or change the details of one."
}

fn Model.objection_to_readers(self) -> Text? {
  if not @readers.people().all(person => @can_read(person)) {
    return "Only a developer or a tester who can sign in can be named."
  }

  if Set.of(@readers.people().map(person => @roles[Int(person)])).size != 1 { return none }
  "Name at least one developer and one tester."
}

// Returns whether the rule's analyst may do this to its open round.
fn Model.chase(edit self, chase: Chase) -> Bool {
  var round = copy @rounds[@rounds.size - 1]
  if round.is_for_everyone() and chase is not :set_due(_) { return false }
  match chase {
    :name(reader) => {
      if not @can_read(reader) { return false }
      if not round.named.has(reader) { @mail([reader]) }
      round.named.add(reader)
      round.excused.swap_remove(reader)
    }
    :excuse(reader) => {
      if not round.named.has(reader) and not round.excused.has(reader) { return false }
      round.named.swap_remove(reader)
      round.excused.add(reader)
    }
    :remind => {
      if round.reminded_on == @day { return false }
      if @mail(round.named.keys().filter(it => round.answered(it) < 3)) { round.reminded_on = @day }
    }
    :set_due(due) => {
      if due is :yesterday { return false }
      round.due_on = due.days_ahead.map(days => @day + days)
    }
  }

  @rounds[@rounds.size - 1] = round
  true
}

// What the person should be sent to do about the rule.
fn Model.task(self, person: Who) -> rulebook.Step? {
  round = @rounds[@rounds.size - 1]
  if @reader_role(person) is not none {
    answered = round.answered(person)
    if answered == 3 or not (round.is_for_everyone() or round.named.has(person)) { return none }
    return :answer(rulebook.Tally { answered, cases: 3 })
  }

  if @is_archived or not @is_in_charge(person) { return none }
  match round.status() {
    :open if round.has_enough() => :close
    :open if round.due_on is not none => if round.is_for_everyone() { :move_date } else { :chase }
    :misread => :reword
    :too_few_answers => :ask_again
    else => none
  }
}

fn Model.may_reword(self, person: Who) -> Bool {
  not @is_open() and not @is_archived and @is_in_charge(person)
}

// Returns whether the step is allowed.
fn Model.take_step(edit self, step: Step) -> Bool {
  last = @rounds.size - 1
  match step {
    :answer(person, letters) => {
      role = @reader_role(person) else return false
      edit sheet = @rounds[last].sheets.get_or_insert(person, ModelSheet {
        role,
        letters: List.filled(3, u8('-')),
      })

      for case, letter in letters.text.bytes {
        if letter != '-' { sheet.letters[case] = letter }
      }
    }
    :clear(person, case) => {
      if @reader_role(person) is none { return false }
      if edit @rounds[last].sheets.get(person) is some(sheet) { sheet.letters[case] = '-' }
    }
    :mark(person) | :explain(person) => return @reader_role(person) is not none
    :close(person) => {
      if not @is_open() or not (@is_in_charge(person) or @roles[Int(person)] is :admin) {
        return false
      }

      @rounds[last].is_open = false
      @mail(@rounds[last].named.keys())
    }
    :reword(person, draft, cases) => {
      if not @may_reword(person) or @objection(draft, cases) is not none { return false }
      @open(draft, cases, person)
    }
    :set_archived(person, is_archived) => {
      if @is_open() or not @is_in_charge(person) { return false }
      @is_archived = is_archived
    }
    :hand_over(person) => {
      if @is_open() or @roles[Int(person)] is not :analyst | :admin { return false }
      @analyst = person
    }
    :set_role(person, role) => @roles[Int(person)] = role
    :chase(person, chase) => return @is_open() and @is_in_charge(person) and @chase(chase)
    :next_day => @day += 1
    :hold_round(_, _, _, _) | :crash => {}
  }

  true
}

// What the person should be sent of a round, as `describe` writes it.
fn Model.view(self, person: Who, round: ModelRound) -> Text {
  if round.is_open {
    if round.opened_by == person { return "intending {round.draft.intended}" }
    if @roles[Int(person)] is :analyst | :admin { return "watching" }
    return "answering {round.sheets.get(person)?.letters.utf8_lossy() else "---"}"
  }

  if @is_open() and person != @analyst { return "put away" }
  var text = "closed"
  for case, intended in round.draft.intended.bytes {
    given = round.sheets.values().map(it => it.letters[case]).filter(letter => letter != '-')
    text.add(" {Char(intended)}:{given.sorted().utf8_lossy()}")
    if given.any(letter => letter != given[0]) { text.add("/split") }
    for role in ReaderRole.all {
      by_role = Set.of(
        round.sheets.values()
          .filter(it => it.role == role and it.letters[case] != '-')
          .map(it => it.letters[case])
      )
      if by_role.size == 1 and not by_role.has(intended) { text.add("/{role.name}") }
    }
  }

  text
}

fn describe(page: RulePage) -> Text {
  match page.stage {
    :watching(none) => "watching"
    :watching(some(intents)) =>
      "intending {intents.map(it => letter_for(:outcome(it.outcome))).utf8_lossy()}"
    :answering(own) => "answering {own.answers.map(it => letter_for(it.choice)).utf8_lossy()}"
    :put_away => "put away"
    :closed(shown) => {
      var text = "closed"
      for case in shown.cases {
        given = case.responses.map(it => letter_for(it.choice)).sorted()
        text.add(" {Char(letter_for(:outcome(case.intent.outcome)))}:{given.utf8_lossy()}")
        if case.finding.is_split { text.add("/split") }
        for found in case.finding.misreadings { text.add("/{found.role.name}") }
      }

      text
    }
  }
}

fn letter_for(choice: Choice?) -> u8 {
  match choice {
    none => '-'
    some(:cannot_tell) => '?'
    some(:outcome(position)) => 'a' + u8(position)
  }
}

// The same rule on the real server. `people` has an account for each `Who`.
data Actual { admin: Person, people: List<Person>, rule_id: Text, since: Checkpoint }

fn Actual.proposal(self, draft: Draft, cases: Cases, readers: Readers) -> Proposal {
  Proposal {
    ..proposal(draft, cases),
    readers: readers.people().map(person => @account(person).id),
  }
}

fn Actual.chase(self, caller: Person, chase: Chase, model: Model) {
  latest = model.rounds.size
  match chase {
    :name(reader) => caller.send(Server.roster.name(@rule_id, latest, @account(reader).id))
    :excuse(reader) => caller.send(Server.roster.excuse(@rule_id, latest, @account(reader).id))
    :remind => _ = caller.send(Server.reminders.send(@rule_id, latest))
    :set_due(due) => {
      was = date_of(model.rounds[latest - 1].due_on)
      change = Edit.of(was, date_of(due.days_ahead.map(days => model.day + days)))
      _ = caller.send(Server.due_dates.set(@rule_id, latest, change))
    }
  }
}

// `model` is as it was before the step.
fn Actual.take_step(self, step: Step, model: Model) {
  latest = model.rounds.size
  match step {
    :answer(person, letters) => @account(person).answer(@rule_id, letters.text, round: latest)
    :clear(person, case) => @account(person).clear(@rule_id, case, round: latest)
    :mark(person) => {
      at = WordRef { rule_id: @rule_id, round: latest, word: 0 }
      @account(person).send(Server.answers.mark(at, true))
    }
    :explain(person) => {
      at = CaseRef { rule_id: @rule_id, round: latest, case: 0 }
      _ = @account(person).send(Server.answers.explain(at, Edit.of("", "")))
    }
    :close(person) => @account(person).send(Server.rounds.close(@rule_id, latest))
    :reword(person, draft, cases) => @account(person)
      .send(Server.rounds.reword(@rule_id, latest, @proposal(draft, cases, model.readers)))
    :set_archived(person, is_archived) =>
      @account(person).send(Server.upkeep.set_archived(@rule_id, is_archived))
    :hand_over(person) => @admin.send(Server.upkeep.hand_over(@rule_id, @account(person).id))
    :set_role(person, role) => @admin.set_role(@account(person), role)
    :chase(person, chase) => @chase(@account(person), chase, model)
    :next_day => move_clock(24h)
    :hold_round(_, _, _, _) => {}
    :crash => {
      kill()
      start([])
    }
  }
}

fn Actual.account(self, person: Who) -> Person { copy @people[Int(person)] }

fn Actual.expect_to_see(self, model: Model) {
  statuses = model.rounds.map(round => round.status())
  is_left_behind = not model.is_archived
    and statuses.last() != some(:understood)
    and not model.is_in_charge(model.analyst)
  inherited = @admin.send(Server.left_behind.tasks())
  expect inherited.size == Int(is_left_behind)
  expect inherited.all(
    task => task.step == if model.is_open() { :close_for_leaver } else { :hand_over }
  )
  for person in Who.all {
    expect @since.outgoing_calls("MAIL {person.name}@example.com").size
      == model.mailed.count(it => it == person)
    caller = @account(person)
    if model.roles[Int(person)] is :waiting {
      expect caller.page(@rule_id) fails e and e.kind is :forbidden
      continue
    }

    overview = caller.overview()
    expect overview.rules[0].status == statuses.last()
    expect overview.tasks.first()?.step == model.task(person)
    for i, round in model.rounds {
      page = caller.page(@rule_id, round: i + 1)
      expect page.statuses == statuses and page.is_archived == model.is_archived
      expect describe(page) == model.view(person, round)
      expect page.readers.size == Who.all.count(reader => round.answered(reader) > 0)
      for reader, sheet in round.sheets {
        if round.answered(reader) == 0 { continue }
        expect page.readers.first_where(it => it.name == reader.name) is some(shown)
          and shown.role == sheet.role
          and shown.answered == round.answered(reader)
      }

      expect page.round.due == date_of(round.due_on)
      expect page.named.size == round.named.size + round.excused.size
      for reader in round.named.keys() + round.excused.keys() {
        expect page.named.first_where(it => it.name == reader.name) is some(shown)
          and shown.answered == round.answered(reader)
          and shown.is_excused == round.excused.has(reader)
      }
    }
  }
}

fn spelled_out(step: Step, analyst: Who) -> List<Step> {
  :hold_round(by_dev, by_tess, draft, cases) = step else return [step]
  [:answer(:dev, by_dev), :answer(:tess, by_tess), :close(analyst), :reword(analyst, draft, cases)]
}

fn compare(steps: [Step], readers: Readers = :nobody) {
  play(() => {
    admin = first_admin()
    people = Who.all.map(person => admin.invite(person.name, person.first_role))
    var actual = Actual { admin, rule_id: "", people, since: checkpoint() }
    rule = NewRule { ..sample_rule(), proposal: actual.proposal(:original, :first, readers) }
    actual.rule_id = actual.account(:ann).post(rule)
    var model = Model { readers }
    model.open(:original, :first, :ann)
    wait(1s)  // for the mail to go
    for whole_step in steps {
      for step in spelled_out(whole_step, model.analyst) {
        before = copy model
        if model.take_step(step) {
          actual.take_step(step, before)
          if model.mailed != before.mailed { wait(1s) }
        } else if step is :reword(person, draft, cases) and model.may_reword(person) {
          expect actual.take_step(step, before) fails e
            and e.kind is :invalid
            and e.message == model.objection(draft, cases)
        } else {
          expect actual.take_step(step, before) fails e and e.kind is :forbidden | :invalid
        }
      }

      actual.expect_to_see(model)
    }
  })
}

test "the server allows, refuses and shows just what a plain model does" (steps: Steps)
    with scenarios {
  set_time_limit(3m)
  compare(steps)
}

// Most steps by just anyone are refused, so here Ann follows each one by chasing her readers.
type ChasedSteps = List<(Step, Chase)> where it.size <= 6

test "the model agrees on named readers, due dates and mail" (steps: ChasedSteps, readers: Readers)
    with scenarios {
  set_time_limit(3m)
  chased: List<Step> = steps.flat_map(((step, chase)) => [step, :chase(:ann, chase)])
  compare(chased + [:answer(:dev, :abc), :answer(:tess, :abc), :close(:ann)], readers: readers)
}

// A clearing by just anyone seldom finds an answer, so here each step is followed by one of Dev's.
type ClearedSteps = List<(Step, CaseNumber)> where it.size <= 5

test "the model agrees on cleared answers" (steps: ClearedSteps, first: Letters, readers: Readers)
    with scenarios {
  set_time_limit(3m)
  var all: List<Step> = [:answer(:dev, first), :answer(:tess, :abc)]
  for (step, case) in steps { all.extend([step, :clear(:dev, case)]) }
  compare(all + [:chase(:ann, :remind), :answer(:dan, :abc), :close(:ann)], readers: readers)
}

test "the model agrees when a role changes between a clearing and an answer" with scenarios {
  compare([
    :answer(:tess, :unsure),
    :clear(:tess, 1),
    :set_role(:tess, :developer),
    each(:mark(:tess), :explain(:tess), :clear(:tess, 1)),
    :hold_round(:abc, :abc, :original, :last_new),
    :answer(:tess, :abc),
  ])
}

test "the model agrees through excusals, reminders and a second round" with scenarios {
  compare(
    [
      :chase(:ann, :set_due(:today)),
      :answer(:dan, :begun),
      :chase(:ann, :remind),
      :chase(:ann, :excuse(:dan)),
      :crash,
      :chase(:ann, :remind),
      :next_day,
      :set_role(:amy, :tester),
      :chase(:ann, :name(:amy)),
      :chase(:ann, :remind),
      :chase(:ann, :excuse(:amy)),
      :hold_round(:abc, :abc, :original, :last_new),
      :set_role(:tess, :developer),
      :hold_round(:abc, :abc, :original, :all_new),
    ],
    readers: :all_three,
  )
}

test "the model agrees through a handover, changes of role and a crash" with scenarios {
  compare([
    :hold_round(:abc, :abc, :retyped, :first_new),
    :answer(:dev, :begun),
    :set_role(:dev, :tester),
    :set_role(:ann, :developer),
    :answer(:ann, :bbc),
    :answer(:dev, :abc),
    :crash,
    :close(:ann),
    :close(:amy),
    :hand_over(:amy),
    :reword(:amy, :original, :all_new),
    :reword(:amy, :reworded, :shuffled),
    :reword(:amy, :reworded, :last_new),
    :answer(:ann, :bbc),
    :answer(:dev, :bbc),
    :close(:amy),
  ])
}

test "the model agrees on what may follow a round that was read as intended" with scenarios {
  set_time_limit(2m)
  compare([:hold_round(:abc, :begun, each(Draft.all), each(Cases.all))])
}

test "the model agrees when a role changes between a doubt and an answer" with scenarios {
  doubt: Step = each(:mark(:tess), :explain(:tess))
  compare([doubt, :set_role(:tess, :developer), :answer(:tess, :abc), doubt, :close(:ann)])
}
