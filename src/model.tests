// Plays generated steps on the server and on a plain model of one rule, which is written from
// NOTES.md and shares no code with the server.
import calls { Edit }
import server/scenarios { TestClient, kill, start }
import ../share/reading { Choice, ReaderRole, Status }
import ../share/roles { Role }
import ./account { signed_in }
import ./answers { CaseRef, WordRef }
import ./left_behind
import ./main { play }
import ./people
import ./people { invited }
import ./proposals { NewRule, Proposal, ProposedOutcome }
import ./rounds
import ./rule_page
import ./rule_page { RulePage }
import ./rulebook
import ./samples { answer, sample_rule }
import ./upkeep

table Person | first_role: Role {
  ann        | :analyst
  amy        | :admin
  dev        | :developer
  tess       | :tester
}

// As in samples.tests, there's a letter for each case.
table Letters | text: Str {
  abc         | "abc"
  bbc         | "bbc"
  begun       | "a--"
  unsure      | "-?-"
}

// The first two are the same wording.
table Draft | wording: Str                         | meaning: Int | intended: Str {
  original  | "Report a loss within 30 days."      | 0            | "abc"
  retyped   | "report a loss  within 30 DAYS."     | 0            | "bbc"
  reworded  | "Report a loss within 30 work days." | 1            | "bbc"
}

// There's a letter for each case's situation, and for each outcome that they all offer. A capital
// is the same one, retyped.
table Cases | situations: Str | outcomes: Str {
  first     | "pqr"           | "xyz"
  shuffled  | "QPR"           | "XYZ"
  last_new  | "pqs"           | "xyz"
  first_new | "tqr"           | "xyz"
  mixed     | "spr"           | "yxz"
  replaced  | "pqu"           | "oyz"
  all_new   | "uvw"           | "xyz"
}

fn Cases.situation(self, case: Int) -> u8 { @situations.lower_ascii()[case] }
fn Cases.outcome(self, choice: u8) -> u8 { @outcomes.lower_ascii()[choice - 'a'] }

fn proposal(draft: Draft, cases: Cases) -> Proposal {
  var written = Proposal { ..sample_rule().proposal, wording: draft.wording }
  for case, letter in cases.situations.bytes {
    written.cases[case].situation = "Loss {Char(letter)}."
    written.cases[case].outcomes =
      List.filled_by(3, id => ProposedOutcome { id, text: "Pay {Char(cases.outcomes[id])}" })
    written.cases[case].intended = Int(draft.intended[case] - 'a')
  }

  written
}

// Steps by one person are often refused, so `hold_round` is there to get to later rounds.
type Step =
  | answer(Person, Letters)
  | mark(Person)
  | explain(Person)
  | close(Person)
  | reword(Person, Draft, Cases)
  | set_archived(Person, Bool)
  | hand_over(Person)
  | set_role(Person, Role)
  | hold_round(Letters, Letters, Draft, Cases)
  | crash

type Steps = List<Step> where it.size <= 10

data ModelSheet { role: ReaderRole, letters: List<u8> }

data ModelRound {
  draft: Draft,
  cases: Cases,
  opened_by: Person,
  sheets: Map<Person, ModelSheet> = Map(),
  is_open: Bool = true,
}

fn ModelRound.status(self) -> Status {
  if @is_open { return :open }
  for _, sheet in @sheets {
    for case, letter in sheet.letters {
      if letter != '-' and letter != @draft.intended[case] { return :misread }
    }
  }

  finishers = @sheets.values().filter(it => not it.letters.has('-')).map(it => it.role)
  if finishers.has(:developer) and finishers.has(:tester) { :understood } else { :too_few_answers }
}

// Returns every outcome that a reader chose for this situation.
fn ModelRound.chosen_for(self, situation: u8) -> List<u8> {
  case = @cases.situations.lower_ascii().find(situation) else return []
  given = @sheets.values().map(sheet => sheet.letters[case])
  given.filter(letter => letter is 'a'..='c').map(letter => @cases.outcome(letter))
}

data Model {
  roles: List<Role> = Person.all.map(it => it.first_role),
  analyst: Person = :ann,
  is_archived: Bool = false,
  rounds: List<ModelRound> = [ModelRound { draft: :original, cases: :first, opened_by: :ann }],
}

fn Model.is_open(self) -> Bool { @rounds[@rounds.size - 1].is_open }

fn Model.is_in_charge(self, person: Person) -> Bool {
  person == @analyst and @roles[Int(person)] is :analyst | :admin
}

// Returns none if they can't take part in the latest round.
fn Model.reader_role(self, person: Person) -> ReaderRole? {
  if not @is_open() or @rounds[@rounds.size - 1].opened_by == person { return none }
  match @roles[Int(person)] {
    :developer => :developer
    :tester => :tester
    else => none
  }
}

// Returns what the analyst is told, if the earlier rounds rule this one out.
fn Model.objection(self, draft: Draft, cases: Cases) -> Text? {
  for i, round in @rounds {
    if round.draft.meaning == draft.meaning and round.status() is :misread {
      return "This wording was misread in round {i + 1}. Reword it before you ask again."
    }
  }

  for case in 0..3 {
    (offered, intended) = (cases.outcomes.lower_ascii(), cases.outcome(draft.intended[case]))
    for i, round in @rounds {
      chosen = round.chosen_for(cases.situation(case))
      if round.draft.meaning == draft.meaning
          and chosen.any(it => offered.has(it) and it != intended) {
        return "Case {case + 1} was answered differently under this wording in round {i + 1}. Reword the rule if you now mean something else."
      }
    }
  }

  for case in 0..3 {
    if not @rounds.any(it => it.cases.situations.lower_ascii().has(cases.situation(case))) {
      return none
    }
  }

  "Readers have seen the answer to every case. Add a new case, or change the details of one."
}

fn Model.may_reword(self, person: Person) -> Bool {
  not @is_open() and not @is_archived and @is_in_charge(person)
}

// Returns whether the step is allowed.
fn Model.take_step(edit self, step: Step) -> Bool {
  last = @rounds.size - 1
  match step {
    :answer(person, letters) => {
      role = @reader_role(person) else return false
      edit sheet = @rounds[last].sheets.get_or_insert(person, ModelSheet {
        role,
        letters: List.filled(3, u8('-')),
      })

      for case, letter in letters.text.bytes {
        if letter != '-' { sheet.letters[case] = letter }
      }
    }
    :mark(person) | :explain(person) => return @reader_role(person) is not none
    :close(person) => {
      if not @is_open() or not (@is_in_charge(person) or @roles[Int(person)] is :admin) {
        return false
      }

      @rounds[last].is_open = false
    }
    :reword(person, draft, cases) => {
      if not @may_reword(person) or @objection(draft, cases) is not none { return false }
      @rounds.push(ModelRound { draft, cases, opened_by: person })
    }
    :set_archived(person, is_archived) => {
      if @is_open() or not @is_in_charge(person) { return false }
      @is_archived = is_archived
    }
    :hand_over(person) => {
      if @is_open() or @roles[Int(person)] is not :analyst | :admin { return false }
      @analyst = person
    }
    :set_role(person, role) => @roles[Int(person)] = role
    :hold_round(_, _, _, _) | :crash => {}
  }

  true
}

// What the person should be sent of a round, as `describe` writes it.
fn Model.view(self, person: Person, round: ModelRound) -> Text {
  if round.is_open {
    if round.opened_by == person { return "intending {round.draft.intended}" }
    if @roles[Int(person)] is :analyst | :admin { return "watching" }
    return "answering {round.sheets.get(person)?.letters.utf8_lossy() else "---"}"
  }

  if @is_open() and person != @analyst { return "put away" }
  var text = "closed"
  for case, intended in round.draft.intended.bytes {
    given = round.sheets.values().map(it => it.letters[case]).filter(letter => letter != '-')
    text.add(" {Char(intended)}:{given.sorted().utf8_lossy()}")
    if given.any(letter => letter != given[0]) { text.add("/split") }
    for role in ReaderRole.all {
      by_role = Set.of(
        round.sheets.values()
          .filter(it => it.role == role and it.letters[case] != '-')
          .map(it => it.letters[case])
      )
      if by_role.size == 1 and not by_role.has(intended) { text.add("/{role.name}") }
    }
  }

  text
}

fn describe(page: RulePage) -> Text {
  match page.stage {
    :watching(none) => "watching"
    :watching(some(intents)) =>
      "intending {intents.map(it => letter_for(:outcome(it.outcome))).utf8_lossy()}"
    :answering(own) => "answering {own.answers.map(it => letter_for(it.choice)).utf8_lossy()}"
    :put_away => "put away"
    :closed(shown) => {
      var text = "closed"
      for case in shown.cases {
        given = case.responses.map(it => letter_for(it.choice)).sorted()
        text.add(" {Char(letter_for(:outcome(case.intent.outcome)))}:{given.utf8_lossy()}")
        if case.finding.is_split { text.add("/split") }
        for found in case.finding.misreadings { text.add("/{found.role.name}") }
      }

      text
    }
  }
}

fn letter_for(choice: Choice?) -> u8 {
  match choice {
    none => '-'
    some(:cannot_tell) => '?'
    some(:outcome(position)) => 'a' + u8(position)
  }
}

data Team { admin: TestClient, people: List<(TestClient, Text)>, rule_id: Text }

fn Team.take_step(self, step: Step, latest: Int) {
  match step {
    :answer(person, letters) => answer(@client(person), @rule_id, letters.text, round: latest)
    :mark(person) => {
      at = WordRef { rule_id: @rule_id, round: latest, word: 0 }
      @client(person).send(Server.answers.mark(at, true))
    }
    :explain(person) => {
      at = CaseRef { rule_id: @rule_id, round: latest, case: 0 }
      _ = @client(person).send(Server.answers.explain(at, Edit.of("", "")))
    }
    :close(person) => @client(person).send(Server.rounds.close(@rule_id, latest))
    :reword(person, draft, cases) =>
      @client(person).send(Server.rounds.reword(@rule_id, latest, proposal(draft, cases)))
    :set_archived(person, is_archived) =>
      @client(person).send(Server.upkeep.set_archived(@rule_id, is_archived))
    :hand_over(person) => @admin.send(Server.upkeep.hand_over(@rule_id, @people[Int(person)].1))
    :set_role(person, role) => @admin.send(Server.people.set_role(@people[Int(person)].1, role))
    :hold_round(_, _, _, _) => {}
    :crash => {
      kill()
      start([])
    }
  }
}

fn Team.client(self, person: Person) -> TestClient { copy @people[Int(person)].0 }

fn Team.expect_to_see(self, model: Model) {
  statuses = model.rounds.map(round => round.status())
  is_left_behind = not model.is_archived
    and statuses.last() != some(:understood)
    and not model.is_in_charge(model.analyst)
  inherited = @admin.send(Server.left_behind.tasks())
  expect inherited.size == Int(is_left_behind)
  expect inherited.all(
    task => task.step == if model.is_open() { :close_for_leaver } else { :hand_over }
  )
  for person in Person.all {
    client = @client(person)
    if model.roles[Int(person)] is :waiting {
      expect client.send(Server.rule_page.show(@rule_id, none)) fails e and e.kind is :forbidden
      continue
    }

    expect client.send(Server.rulebook.overview()).rules[0].status == statuses.last()
    for i, round in model.rounds {
      page = client.send(Server.rule_page.show(@rule_id, i + 1))
      expect page.statuses == statuses and page.is_archived == model.is_archived
      expect describe(page) == model.view(person, round)
      expect page.readers.size == round.sheets.size
      for reader, sheet in round.sheets {
        expect page.readers.any(it => it.name == reader.name and it.role == sheet.role)
      }
    }
  }
}

fn spelled_out(step: Step, analyst: Person) -> List<Step> {
  :hold_round(by_dev, by_tess, draft, cases) = step else return [step]
  [:answer(:dev, by_dev), :answer(:tess, by_tess), :close(analyst), :reword(analyst, draft, cases)]
}

fn compare(steps: [Step]) {
  play(() => {
    people = Person.all.map(person => invited(person.name, person.first_role))
    rule = NewRule { ..sample_rule(), proposal: proposal(:original, :first) }
    rule_id = people[0].0.send(Server.rounds.post(rule))
    team = Team { admin: signed_in("admin"), rule_id, people }
    var model = Model {}
    for whole_step in steps {
      for step in spelled_out(whole_step, model.analyst) {
        latest = model.rounds.size
        if model.take_step(step) {
          team.take_step(step, latest)
        } else if step is :reword(person, draft, cases) and model.may_reword(person) {
          expect team.take_step(step, latest) fails e
            and e.kind is :invalid
            and e.message == model.objection(draft, cases)
        } else {
          expect team.take_step(step, latest) fails e and e.kind is :forbidden | :invalid
        }
      }

      team.expect_to_see(model)
    }
  })
}

test "the server allows, refuses and shows just what a plain model does" (steps: Steps)
    with scenarios {
  set_time_limit(3m)
  compare(steps)
}

test "the model agrees through a handover, changes of role and a crash" with scenarios {
  compare([
    :hold_round(:abc, :abc, :retyped, :first_new),
    :answer(:dev, :begun),
    :set_role(:dev, :tester),
    :set_role(:ann, :developer),
    :answer(:ann, :bbc),
    :answer(:dev, :abc),
    :crash,
    :close(:ann),
    :close(:amy),
    :hand_over(:amy),
    :reword(:amy, :original, :all_new),
    :reword(:amy, :reworded, :shuffled),
    :reword(:amy, :reworded, :last_new),
    :answer(:ann, :bbc),
    :answer(:dev, :bbc),
    :close(:amy),
  ])
}

test "the model agrees on what may follow a round that was read as intended" with scenarios {
  set_time_limit(2m)
  compare([:hold_round(:abc, :begun, each(Draft.all), each(Cases.all))])
}

test "the model agrees when a role changes between a doubt and an answer" with scenarios {
  doubt: Step = each(:mark(:tess), :explain(:tess))
  compare([doubt, :set_role(:tess, :developer), :answer(:tess, :abc), doubt, :close(:ann)])
}
