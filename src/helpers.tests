// All the helpers that tests share, apart from `play`, which is in main.tests.
import calls { Edit }
import test_tabs { BrowserTab, css }
import time
import unicode
import server/scenarios {
  Checkpoint, Reply, TestClient, anonymous, as_user, becomes_true, checkpoint, last_as_reply, wait,
}
import ../share/questions { Heading, Note, Outcome, Situation, Title, Wording }
import ../share/reading { Choice, Status }
import ../share/roles { Role }
import ./account { UserName }
import ./answers { CaseRef }
import ./due_dates
import ./people
import ./proposals { NewRule, Proposal, ProposedCase, ProposedOutcome }
import ./reset
import ./roster
import ./rounds
import ./rule_page

// ## Accounts

// `Server.FILE.NAME(…)` makes the call that the page would. A client's `send` sends it and returns
// the result, or fails as it would on the page. `post_call` returns the whole reply.
pub fn joined(name: Str) -> TestClient {
  since = checkpoint()
  _ = post_join(name, none)
  as_user(name).with_login(post_join(name, mailed_code(name, since)))
}

pub fn post_join(name: Str, code: Text?) -> Reply {
  anonymous().post_call(Server.account.join(name, "{name}@example.com", "a-password", code))
}

// The settings in `play` add an admin, who is `signed_in("admin")`.
pub fn signed_in(name: Str) -> TestClient {
  signing_in = Server.account.sign_in("{name}@example.com", "a-password")
  as_user(name).with_login(anonymous().post_call(signing_in))
}

pub fn sign_in_by_form(tab: BrowserTab, name: Str, password: Str) {
  tab.type("Email", "{name}@example.com")
  tab.type("Password", password)
  tab.click("Sign in")
}

// Returns someone whom the admin has invited, and their account's id. "Ann Lee" gets the address
// ann@example.com.
pub fn invited(full_name: UserName, role: Role = :tester) -> (TestClient, Text) {
  (admin, since) = (signed_in("admin"), checkpoint())
  name = full_name.cut(' ').0.lower_ascii()
  admin.send(Server.people.invite(full_name, "{name}@example.com", role))
  anonymous().send(Server.reset.set_password(mailed_code(name, since), "a-password"))
  (signed_in(name), id_of(admin, name))
}

pub fn id_of(staff: TestClient, name: Str) -> Text {
  everyone = staff.send(Server.people.list())
  copy (everyone.first_where(it => it.email == "{name}@example.com") else panic("not listed")).id
}

// ## The team

pub data Person { client: TestClient, id: Text }

pub data Team {
  admin: TestClient,
  ann: Person,
  dev: Person,
  dan: Person,
  tess: Person,
  tom: Person,
}

pub fn person(name: Str, role: Role) -> Person {
  (client, id) = invited(name, role)
  Person { client, id }
}

pub fn gather() -> Team {
  Team {
    admin: signed_in("admin"),
    ann: person("Ann", :analyst),
    dev: person("Dev", :developer),
    dan: person("Dan", :developer),
    tess: person("Tess", :tester),
    tom: person("Tom", :tester),
  }
}

// ## Rules to post

// The ids of its outcomes are their positions.
pub fn case(
  situation: Situation,
  texts: List<Outcome>,
  intended: Int,
  reason: Note = "",
) -> ProposedCase {
  outcomes = List.filled_by(texts.size, id => ProposedOutcome { id, text: texts[id] })
  ProposedCase { id: 0, situation, outcomes, intended, reason }
}

// The analyst intends A, B and C, in that order.
pub fn sample_rule(title: Title = "Late notice") -> NewRule {
  cases: List<ProposedCase> = [
    case("A theft is reported on day 30.", ["Accept", "Reject"], 0, reason: "Day 30 counts."),
    case("A fire is reported on day 31.", ["Accept", "Reject"], 1),
    case(
      "A leak is found on day 40.",
      ["Accept", "Reject", "Refer"],
      2,
      reason: "A person decides.",
    ),
  ]
  NewRule {
    heading: Heading { title, area: "Claims" },
    proposal: Proposal { wording: "Report a loss within 30 days.", cases },
  }
}

// The sample's cases for a later round. The last has new details, since every round needs a new
// case.
pub fn later_round(number: Int) -> Proposal {
  var proposal = sample_rule().proposal
  proposal.cases[2].situation = "A leak is found on day {40 + number}."
  proposal
}

// It has two cases, and "ab" answers both as the analyst intends.
pub fn rule_for(readers: [Person], title: Title = "Late notice") -> NewRule {
  var rule = sample_rule(title)
  rule.proposal.cases.truncate(2)
  rule.proposal.readers = readers.map(it => copy it.id)
  rule
}

pub fn march(day: Int) -> time.Date? { time.Date.of(2027, 3, day) }

// ## What people do

// Returns the rule's id.
pub fn post_sample(analyst: TestClient, title: Title = "Late notice") -> Text {
  analyst.send(Server.rounds.post(sample_rule(title)))
}

// Opens the round that follows `after`.
pub fn reword(analyst: TestClient, id: Str, after: Int, wording: Wording) {
  analyst.send(Server.rounds.reword(id, after, Proposal { ..later_round(after + 1), wording }))
}

// There's a letter for each case: "a" is the first outcome, "?" is "the wording doesn't say", and
// "-" is no answer.
pub fn answer(reader: TestClient, id: Str, letters: Str, round: Int = 1) {
  for case, letter in letters.bytes {
    if letter == '-' { continue }
    reader.send(Server.answers.choose(CaseRef { rule_id: id, round, case }, choice_for(letter)))
  }
}

pub fn choice_for(letter: u8) -> Choice {
  if letter == '?' { :cannot_tell } else { :outcome(Int(letter - 'a')) }
}

// Cases are counted from 0.
pub fn clear(reader: TestClient, id: Str, case: Int, round: Int = 1) {
  reader.send(Server.answers.choose(CaseRef { rule_id: id, round, case }, none))
}

// Returns the id of the rule, which is Ann's.
pub fn Team.post(
  self,
  readers: [Person],
  title: Title = "Late notice",
  due: time.Date? = none,
) -> Text {
  var rule = rule_for(readers, title: title)
  rule.proposal.due = due
  @ann.client.send(Server.rounds.post(rule))
}

pub fn Team.set_due(self, id: Str, due: time.Date?) {
  was = @ann.client.send(Server.rule_page.show(id, 1)).round.due
  _ = @ann.client.send(Server.due_dates.set(id, 1, Edit.of(was, due)))
}

pub fn Team.name(self, id: Str, reader: Person) {
  @ann.client.send(Server.roster.name(id, 1, reader.id))
}

pub fn Team.excuse(self, id: Str, reader: Person) {
  @ann.client.send(Server.roster.excuse(id, 1, reader.id))
}

// Closes Ann's first round, and returns its verdict.
pub fn Team.close(self, id: Str) -> Status {
  @ann.client.send(Server.rounds.close(id, 1))
  @ann.client.send(Server.rule_page.show(id, none)).statuses[0]
}

pub fn Person.answer(self, id: Str, letters: Str) { answer(@client, id, letters) }

pub fn Person.clear(self, id: Str, case: Int) { clear(@client, id, case) }

pub fn finish(id: Str, readers: [Person]) {
  for reader in readers { reader.answer(id, "ab") }
}

// Returns what each card under "Waiting for you" asks of them.
pub fn Person.prompts(self) -> List<Text> { @client.open_tab("/").texts(css(".task .step")) }

pub const ready = "Both roles have answered. Ready to close"

// The analyst intends "abc". All read case 1 alike, the developers split on case 2, and in case 3
// they all agree on the wrong outcome. Tom didn't finish.
pub fn hold_split_round(ann: TestClient) -> Text {
  id = post_sample(ann)
  (dev, _) = invited("dev", :developer)
  answer(dev, id, "abb")
  answer(invited("dan", :developer).0, id, "aab")
  answer(invited("di", :developer).0, id, "a?b")
  answer(invited("tess").0, id, "abc")
  answer(invited("tom").0, id, "a--")
  at = CaseRef { rule_id: id, round: 1, case: 2 }
  _ = dev.send(Server.answers.explain(at, Edit.of("", "Day 40 is late.")))
  id
}

// ## Mail

// Returns the code in the newest mail to them, which starts with that or with a link that ends in
// it.
pub fn mailed_code(name: Str, since: Checkpoint) -> Text {
  to_them: Text = "MAIL {name.lower_ascii()}@example.com"
  expect becomes_true(20s, () => not since.outgoing_calls(to_them).is_empty())
  line = copy last_as_reply(since.outgoing_calls(to_them)).body.lines()[0]
  Text(line.cut('#').1 else line)
}

pub fn subjects(since: Checkpoint, name: Str) -> List<Text> {
  since.outgoing_calls("MAIL {name}@example.com")
    .map(call => last_as_reply([call]).header("subject"))
}

// Lets the mail go, and returns how many Dev, Dan, Tess and Tom have had. Nobody else has any.
pub fn mail_counts(since: Checkpoint) -> List<Int> {
  wait(5s)
  counts: List<Int> = ["dev", "dan", "tess", "tom"].map(name => subjects(since, name).size)
  expect counts.sum() == since.outgoing_calls("MAIL").size
  counts
}

// ## Texts that count as the same

const gaps: List<Text> = [" ", "  ", "\n", "\u{a0}", " \u{200b} ", "\u{202f}"]
const unseen: List<Text> = ["", "\u{ad}", "\u{200b}", "\u{200e}", "\u{feff}", "\u{1f}", "\u{fe0f}"]
const single_quotes: List<Text> = ["'", "‘", "’"]
const double_quotes: List<Text> = [`"`, "“", "”"]

// Returns text that reads the same, as it might be pasted from a document. Each number changes one
// character.
pub fn retyped(text: Str, changes: [u8]) -> Text {
  var result = "", position = 0
  for char in text.chars {
    change = Int(changes.get(position) else 0)
    position += 1
    result.add(unseen[change % unseen.size])
    if char == ' ' {
      result.add(gaps[change % gaps.size])
    } else if single_quotes.has("{char}") {
      result.add(single_quotes[change % single_quotes.size])
    } else if double_quotes.has("{char}") {
      result.add(double_quotes[change % double_quotes.size])
    } else {
      result.push_char(if change % 2 == 1 { unicode.upper_char(char) } else { char })
    }
  }

  result
}
