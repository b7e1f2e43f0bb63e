// All the helpers that tests share, apart from `play`, which is in main.tests.
import calls { Edit, ExportCall }
import test_tabs { BrowserTab, css }
import time
import unicode
import server/scenarios {
  Checkpoint, Reply, TestClient, anonymous, as_user, becomes_true, checkpoint, last_as_reply, wait,
}
import ../share/questions { Heading, Note, Outcome, Situation, Title, Wording }
import ../share/reading { Choice, Status }
import ../share/roles { Role }
import ./account { UserName }
import ./answers { CaseRef, WordRef }
import ./due_dates
import ./people
import ./proposals { NewRule, Proposal, ProposedCase, ProposedOutcome }
import ./reset
import ./results { Results }
import ./roster
import ./rounds
import ./rule_page { RulePage }
import ./rulebook { Overview }

// ## Accounts

// Returns someone who has joined by themselves, and so has no role.
pub fn joined(name: Str) -> TestClient {
  since = checkpoint()
  _ = post_join(name, none)
  as_user(name).with_login(post_join(name, mailed_code(name, since)))
}

pub fn post_join(name: Str, code: Text?) -> Reply {
  anonymous().post_call(Server.account.join(name, "{name}@example.com", "a-password", code))
}

pub fn signed_in(name: Str) -> TestClient {
  signing_in = Server.account.sign_in("{name}@example.com", "a-password")
  as_user(name).with_login(anonymous().post_call(signing_in))
}

pub fn sign_in_by_form(tab: BrowserTab, name: Str, password: Str) {
  tab.type("Email", "{name}@example.com")
  tab.type("Password", password)
  tab.click("Sign in")
}

pub fn id_of(staff: TestClient, name: Str) -> Text {
  everyone = staff.send(Server.people.list())
  copy (everyone.first_where(it => it.email == "{name}@example.com") else panic("not listed")).id
}

// ## The team

pub data Person { client: TestClient, id: Text }

pub data Team { admin: Person, ann: Person, dev: Person, dan: Person, tess: Person, tom: Person }

// A race or a search gets fewer tries the longer its scene is, so those invite just whom they need.
pub fn gather() -> Team {
  admin = first_admin()
  Team {
    ann: admin.invite("Ann", :analyst),
    dev: admin.invite("Dev", :developer),
    dan: admin.invite("Dan", :developer),
    tess: admin.invite("Tess", :tester),
    tom: admin.invite("Tom", :tester),
    admin,
  }
}

// The settings in `play` add this admin.
pub fn first_admin() -> Person {
  client = signed_in("admin")
  Person { id: id_of(client, "admin"), client }
}

// Returns the invitee, who has accepted and signed in. "Ann Lee" gets the address ann@example.com.
pub fn Person.invite(self, full_name: UserName, role: Role) -> Person {
  (name, since) = (full_name.cut(' ').0.lower_ascii(), checkpoint())
  @send(Server.people.invite(full_name, "{name}@example.com", role))
  anonymous().send(Server.reset.set_password(mailed_code(name, since), "a-password"))
  Person { client: signed_in(name), id: id_of(@client, name) }
}

// ## Rules to post

// The ids of its outcomes are their positions.
pub fn case(
  situation: Situation,
  texts: List<Outcome>,
  intended: Int,
  reason: Note = "",
) -> ProposedCase {
  outcomes = List.filled_by(texts.size, id => ProposedOutcome { id, text: texts[id] })
  ProposedCase { id: 0, situation, outcomes, intended, reason }
}

pub fn rule_asking(wording: Wording, cases: List<ProposedCase>) -> NewRule {
  NewRule { heading: Heading { title: "Notice" }, proposal: Proposal { wording, cases } }
}

// The analyst intends A, B and C, in that order.
pub fn sample_rule(title: Title = "Late notice") -> NewRule {
  cases: List<ProposedCase> = [
    case("A theft is reported on day 30.", ["Accept", "Reject"], 0, reason: "Day 30 counts."),
    case("A fire is reported on day 31.", ["Accept", "Reject"], 1),
    case(
      "A leak is found on day 40.",
      ["Accept", "Reject", "Refer"],
      2,
      reason: "A person decides.",
    ),
  ]
  NewRule {
    heading: Heading { title, area: "Claims" },
    proposal: Proposal { wording: "Report a loss within 30 days.", cases },
  }
}

// The sample's cases for a later round. The last has new details, since every round needs a new
// case.
pub fn later_round(number: Int) -> Proposal {
  var proposal = sample_rule().proposal
  proposal.cases[2].situation = "A leak is found on day {40 + number}."
  proposal
}

// The sample's first two cases, with these readers named. "ab" answers both as the analyst intends.
pub fn rule_for(
  readers: [Person],
  title: Title = "Late notice",
  due: time.Date? = none,
) -> NewRule {
  var rule = sample_rule(title: title)
  rule.proposal.cases.truncate(2)
  rule.proposal.readers = readers.map(it => copy it.id)
  rule.proposal.due = due
  rule
}

// A scene starts on 1 March 2027.
pub fn march(day: Int) -> time.Date? { time.Date.of(2027, 3, day) }

// ## What people do

// `Server.FILE.NAME(…)` makes the call that the page would. This returns its result, or fails as it
// would on the page.
pub fn Person.send<T: Owned>(self, call: ExportCall<T>) -> T { @client.send(call) }

// Returns the whole reply, even if it's a refusal.
pub fn Person.post_call<T: Owned>(self, call: ExportCall<T>) -> Reply { @client.post_call(call) }

// Returns the rule's id.
pub fn Person.post(self, rule: NewRule) -> Text { @send(Server.rounds.post(rule)) }

// Returns the round's verdict.
pub fn Person.close(self, id: Str, round: Int = 1) -> ignorable Status {
  @send(Server.rounds.close(id, round))
  @statuses(id)[round - 1]
}

// Opens the round that follows `after`.
pub fn Person.reword(self, id: Str, after: Int, wording: Wording) {
  @send(Server.rounds.reword(id, after, Proposal { ..later_round(after + 1), wording }))
}

// There's a letter for each case: "a" is the first outcome, "?" is "the wording doesn't say", and
// "-" is no answer.
pub fn Person.answer(self, id: Str, letters: Str, round: Int = 1) {
  for case, letter in letters.bytes {
    if letter == '-' { continue }
    @send(Server.answers.choose(CaseRef { rule_id: id, round, case }, choice_for(letter)))
  }
}

pub fn choice_for(letter: u8) -> Choice {
  if letter == '?' { :cannot_tell } else { :outcome(Int(letter - 'a')) }
}

// Each reader answers both cases of a `rule_for` as the analyst intends.
pub fn finish(id: Str, readers: [Person]) {
  for reader in readers { reader.answer(id, "ab") }
}

// Cases are counted from 0.
pub fn Person.clear(self, id: Str, case: Int, round: Int = 1) {
  @send(Server.answers.choose(CaseRef { rule_id: id, round, case }, none))
}

// Marks the word at this position in round 1's wording.
pub fn Person.mark(self, id: Str, word: Int) {
  @send(Server.answers.mark(WordRef { rule_id: id, round: 1, word }, true))
}

pub fn Person.name(self, id: Str, reader: Person) { @send(Server.roster.name(id, 1, reader.id)) }

pub fn Person.excuse(self, id: Str, reader: Person) {
  @send(Server.roster.excuse(id, 1, reader.id))
}

pub fn Person.set_due(self, id: Str, due: time.Date?) {
  _ = @send(Server.due_dates.set(id, 1, Edit.of(@page(id, round: 1).round.due, due)))
}

pub fn Person.set_role(self, other: Person, role: Role) {
  @send(Server.people.set_role(other.id, role))
}

pub fn Person.set_disabled(self, other: Person, is_disabled: Bool) {
  @send(Server.people.set_disabled(other.id, is_disabled))
}

// ## Whole rounds

// The analyst intends "abc". All read case 1 alike, the developers split on case 2, and in case 3
// they all agree on the wrong outcome. Tom didn't finish.
pub fn hold_split_round(team: Team) -> Text {
  id = team.ann.post(sample_rule())
  team.dev.answer(id, "abb")
  team.dan.answer(id, "aab")
  team.admin.invite("Di", :developer).answer(id, "a?b")
  team.tess.answer(id, "abc")
  team.tom.answer(id, "a--")
  at = CaseRef { rule_id: id, round: 1, case: 2 }
  _ = team.dev.send(Server.answers.explain(at, Edit.of("", "Day 40 is late.")))
  id
}

// Ann posts the sample, a minute after the rule before, and Dev and Tess answer it like this.
pub fn hold_round(
  team: Team,
  title: Title,
  by_dev: Str,
  by_tess: Str,
  is_closed: Bool = false,
) -> Text {
  wait(1m)
  id = team.ann.post(sample_rule(title: title))
  team.dev.answer(id, by_dev)
  team.tess.answer(id, by_tess)
  if is_closed { team.ann.close(id) }
  id
}

// Gives Ann a rule in each state that one can be in.
pub fn fill_rulebook(team: Team) {
  _ = hold_round(team, "Agreed", "abc", "abc", is_closed: true)
  _ = hold_round(team, "Wrong", "abc", "abb", is_closed: true)
  _ = hold_round(team, "Thin", "abc", "", is_closed: true)
  _ = hold_round(team, "Ready", "abc", "bbb")
  _ = hold_round(team, "Begun", "a-c", "abc")
  reworded = hold_round(team, "Reworded", "abc", "abc", is_closed: true)
  team.ann.reword(reworded, 1, "Use working days.")
}

// ## What people see

pub fn Person.open_tab(self, address: Str) -> BrowserTab { @client.open_tab(address) }

pub fn Person.overview(self) -> Overview { @send(Server.rulebook.overview()) }

// It's of the latest round, unless `round` asks for another.
pub fn Person.page(self, id: Str, round: Int? = none) -> RulePage {
  @send(Server.rule_page.show(id, round))
}

pub fn Person.statuses(self, id: Str) -> List<Status> { @page(id).statuses }

pub fn Person.results(self, id: Str, round: Int? = none) -> Results {
  :closed(shown) = @page(id, round: round).stage else panic("it's open")
  shown
}

// Returns what each card under "Waiting for you" asks of them.
pub fn Person.prompts(self) -> List<Text> { @open_tab("/").texts(css(".task .step")) }

// Returns each of those cards' titles, followed by what it asks.
pub fn Person.tasks(self) -> List<Text> { @open_tab("/").texts(css(".task h3, .task .step")) }

pub const ready = "Both roles have answered. Ready to close"

// Returns what's in the rows of a rule's "named" readers, or of its "others".
pub fn reader_rows(tab: BrowserTab, list: Str) -> List<Text> {
  tab.texts(css(".{list} :is(.name, .badge, .answered)"))
}

// ## Mail

// Returns the code in the newest mail to them, which starts with that or with a link that ends in
// it.
pub fn mailed_code(name: Str, since: Checkpoint) -> Text {
  to_them: Text = "MAIL {name.lower_ascii()}@example.com"
  expect becomes_true(20s, () => not since.outgoing_calls(to_them).is_empty())
  line = copy last_as_reply(since.outgoing_calls(to_them)).body.lines()[0]
  Text(line.cut('#').1 else line)
}

pub fn subjects(since: Checkpoint, name: Str) -> List<Text> {
  since.outgoing_calls("MAIL {name}@example.com")
    .map(call => last_as_reply([call]).header("subject"))
}

// Lets the mail go, and returns how many Dev, Dan, Tess and Tom have had. Nobody else has any.
pub fn mail_counts(since: Checkpoint) -> List<Int> {
  wait(5s)
  counts: List<Int> = ["dev", "dan", "tess", "tom"].map(name => subjects(since, name).size)
  expect counts.sum() == since.outgoing_calls("MAIL").size
  counts
}

// ## Texts that count as the same

const gaps: List<Text> = [" ", "  ", "\n", "\u{a0}", " \u{200b} ", "\u{202f}"]
const unseen: List<Text> = ["", "\u{ad}", "\u{200b}", "\u{200e}", "\u{feff}", "\u{1f}", "\u{fe0f}"]
const single_quotes: List<Text> = ["'", "‘", "’"]
const double_quotes: List<Text> = [`"`, "“", "”"]

// Returns text that reads the same, as it might be pasted from a document. Each number changes one
// character.
pub fn retyped(text: Str, changes: [u8]) -> Text {
  var result = "", position = 0
  for char in text.chars {
    change = Int(changes.get(position) else 0)
    position += 1
    result.add(unseen[change % unseen.size])
    if char == ' ' {
      result.add(gaps[change % gaps.size])
    } else if single_quotes.has("{char}") {
      result.add(single_quotes[change % single_quotes.size])
    } else if double_quotes.has("{char}") {
      result.add(double_quotes[change % double_quotes.size])
    } else {
      result.push_char(if change % 2 == 1 { unicode.upper_char(char) } else { char })
    }
  }

  result
}
