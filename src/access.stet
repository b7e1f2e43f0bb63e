// Who may see and do what. Queries and mutations get their rows from these functions, and don't
// test the caller themselves.
import calls
import server/backend { Tx, User }
import server/private_rows
import ../share/questions { Intent }
import ../share/roles
import ../share/roles { Role }
import ./state { Round, RoundKey, Rule, State }

// A caller who has been given a role. Only this module can make one.
pub check Viewer { pub readonly id: Text, pub readonly role: Role }

pub fn viewer(user: User) -> Viewer { admit(user.id, user.role) }

// A mutation asks `tx` who is calling, since that's who `State.rules` goes by.
pub fn actor(tx: Tx) -> Viewer { admit(tx.user_id, tx.role) }

fn admit(id: Str, rank: Int) -> Viewer {
  role = roles.with_rank(rank)
  if role is :waiting {
    fail calls.forbidden("An admin has to give you a role first.")
  }

  Viewer { id, role }
}

// ## Rules and rounds
// Everyone who has a role may read them all.

pub fn all_rules(db: State, _viewer: Viewer) -> List<(Text, Rule)> {
  db.rulebook.all().reversed().to_list()
}

pub fn rule(db: State, _viewer: Viewer, id: Str) -> Rule {
  db.rulebook.get(id) else fail calls.not_found("There's no such rule.")
}

pub fn round(db: State, _viewer: Viewer, key: RoundKey) -> Round {
  db.rounds.get(key) else fail calls.not_found("There's no such round.")
}

pub fn check_may_post(actor: Viewer) {
  if not actor.role.writes_rules() { fail calls.forbidden("Only an analyst can post a rule.") }
}

// ## Secrets

// Returns none if the viewer may not know what the analyst intends.
pub fn intentions(db: State, viewer: Viewer, key: RoundKey) -> List<Intent>? {
  claim if result is not none { db.intentions.row(key)?.owner == viewer.id }

  stored = try db.intentions.get(key)
  stored.read(private_rows.read_as(viewer.id))
}
