// The people and the rule that the scenes about named readers use.
import calls { Edit }
import test_tabs { css }
import time
import server/scenarios { TestClient }
import ../share/questions { Title }
import ../share/reading { Status }
import ../share/roles { Role }
import ./account { signed_in }
import ./due_dates
import ./people
import ./people { invited }
import ./proposals { NewRule }
import ./roster
import ./rounds
import ./rule_page
import ./samples { answer, clear, sample_rule }

pub data Person { client: TestClient, id: Text }

pub data Team {
  admin: TestClient,
  ann: Person,
  dev: Person,
  dan: Person,
  tess: Person,
  tom: Person,
}

pub fn person(name: Str, role: Role) -> Person {
  (client, id) = invited(name, role)
  Person { client, id }
}

pub fn gather() -> Team {
  Team {
    admin: signed_in("admin"),
    ann: person("Ann", :analyst),
    dev: person("Dev", :developer),
    dan: person("Dan", :developer),
    tess: person("Tess", :tester),
    tom: person("Tom", :tester),
  }
}

// It has two cases, and "ab" answers both as the analyst intends.
pub fn rule_for(readers: [Person], title: Title = "Late notice") -> NewRule {
  var rule = sample_rule(title)
  rule.proposal.cases.truncate(2)
  rule.proposal.readers = readers.map(it => copy it.id)
  rule
}

// Returns the id of the rule, which is Ann's.
pub fn Team.post(
  self,
  readers: [Person],
  title: Title = "Late notice",
  due: time.Date? = none,
) -> Text {
  var rule = rule_for(readers, title: title)
  rule.proposal.due = due
  @ann.client.send(Server.rounds.post(rule))
}

pub fn march(day: Int) -> time.Date? { time.Date.of(2027, 3, day) }

pub fn Team.set_due(self, id: Str, due: time.Date?) {
  was = @ann.client.send(Server.rule_page.show(id, 1)).round.due
  _ = @ann.client.send(Server.due_dates.set(id, 1, Edit.of(was, due)))
}

pub fn Team.name(self, id: Str, reader: Person) {
  @ann.client.send(Server.roster.name(id, 1, reader.id))
}

pub fn Team.excuse(self, id: Str, reader: Person) {
  @ann.client.send(Server.roster.excuse(id, 1, reader.id))
}

// Closes Ann's first round, and returns its verdict.
pub fn Team.close(self, id: Str) -> Status {
  @ann.client.send(Server.rounds.close(id, 1))
  @ann.client.send(Server.rule_page.show(id, none)).statuses[0]
}

pub fn Person.answer(self, id: Str, letters: Str) { answer(@client, id, letters) }

pub fn Person.clear(self, id: Str, case: Int) { clear(@client, id, case) }

pub fn finish(id: Str, readers: [Person]) {
  for reader in readers { reader.answer(id, "ab") }
}

// Returns what each card under "Waiting for you" asks of them.
pub fn Person.prompts(self) -> List<Text> { @client.open_tab("/").texts(css(".task .step")) }

pub const ready = "Both roles have answered. Ready to close"
