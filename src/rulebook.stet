// The list of rules.
import server/backend { User }
import ./access
import ./account
import ./state { State }

pub data ListedRule { key id: Text, title: Text, area: Text, analyst: Text }

export query list(user: User, db: State) -> List<ListedRule> {
  access.all_rules(db, access.viewer(user)).map(((id, rule)) => ListedRule {
    id,
    title: rule.heading.title,
    area: rule.heading.area,
    analyst: account.name_of(db, rule.analyst_id),
  })
}
