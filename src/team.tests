// The people and the rule that the scenes about named readers use.
import server/scenarios { TestClient }
import ../share/questions { Title }
import ../share/roles { Role }
import ./account { signed_in }
import ./people
import ./people { invited }
import ./proposals { NewRule }
import ./rounds
import ./samples { sample_rule }

pub data Person { client: TestClient, id: Text }

pub data Team {
  admin: TestClient,
  ann: Person,
  dev: Person,
  dan: Person,
  tess: Person,
  tom: Person,
}

pub fn person(name: Str, role: Role) -> Person {
  (client, id) = invited(name, role)
  Person { client, id }
}

pub fn gather() -> Team {
  Team {
    admin: signed_in("admin"),
    ann: person("Ann", :analyst),
    dev: person("Dev", :developer),
    dan: person("Dan", :developer),
    tess: person("Tess", :tester),
    tom: person("Tom", :tester),
  }
}

// It has two cases, and "ab" answers both as the analyst intends.
pub fn rule_for(readers: [Person], title: Title = "Late notice") -> NewRule {
  var rule = sample_rule(title)
  rule.proposal.cases.truncate(2)
  rule.proposal.readers = readers.map(it => copy it.id)
  rule
}

// Returns the id of the rule, which is Ann's.
pub fn Team.post(self, readers: [Person], title: Title = "Late notice") -> Text {
  @ann.client.send(Server.rounds.post(rule_for(readers, title: title)))
}
