// Looking after a rule. None of this changes what was asked or answered.
import calls { Edit }
import server/backend { Tx }
import ../share/questions { Heading }
import ./access
import ./state { State }

export mutation rename(edit db: State, edit tx: Tx, id: Text, heading: Edit<Heading>) -> Heading {
  var rule = access.rule_to_change(db, access.actor(tx), id, :rename)
  rule.heading = heading.over(rule.heading)
  db.rulebook.put(id, rule)
  rule.heading
}

export mutation set_archived(edit db: State, edit tx: Tx, id: Text, is_archived: Bool) {
  var rule = access.rule_to_change(db, access.actor(tx), id, :archive)
  db.check_between_rounds(id, rule)
  rule.is_archived = is_archived
  db.rulebook.put(id, rule)
}

// This waits for the round to close, since only the analyst who opened it knows what's intended.
export mutation hand_over(edit db: State, edit tx: Tx, id: Text, analyst_id: Text) {
  var rule = access.rule_to_change(db, access.actor(tx), id, :hand_over)
  db.check_between_rounds(id, rule)
  if not access.is_analyst(tx.members, analyst_id) {
    fail calls.invalid("A rule can only be handed to an analyst.")
  }

  rule.analyst_id = analyst_id
  db.rulebook.put(id, rule)
}
