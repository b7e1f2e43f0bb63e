// Who may see and do what. Queries and mutations get their rows from these functions, and don't
// test the caller themselves.
import calls
import server/backend { Tx, User }
import server/members { Members }
import server/private_rows
import server/private_rows { Private }
import ../share/questions { Intent }
import ../share/reading { ReaderRole }
import ../share/roles
import ../share/roles { Role }
import ../share/turnout { Progress }
import ./judging { Reading }
import ./state { Closing, Round, RoundKey, Rule, Sheet, State, unlock }

// A caller who has been given a role. Only this module can make one.
pub check Viewer { pub readonly id: Text, pub readonly role: Role }

pub fn viewer(user: User) -> Viewer { admit(user.id, user.role) }

// A mutation asks `tx` who is calling, since that's who `State.rules` goes by.
pub fn actor(tx: Tx) -> Viewer { admit(tx.user_id, tx.role) }

fn admit(id: Str, rank: Int) -> Viewer {
  role = roles.with_rank(rank)
  if role is :waiting {
    fail calls.forbidden("An admin has to give you a role first.")
  }

  Viewer { id, role }
}

// ## Rules and rounds
// Everyone who has a role may read them all.

pub fn all_rules(db: State, _viewer: Viewer) -> List<(Text, Rule)> {
  db.rulebook.all().reversed().to_list()
}

pub fn rule(db: State, _viewer: Viewer, id: Str) -> Rule {
  db.rulebook.get(id) else fail calls.not_found("There's no such rule.")
}

pub fn round(db: State, _viewer: Viewer, key: RoundKey) -> Round {
  db.rounds.get(key) else fail calls.not_found("There's no such round.")
}

pub fn check_may_post(actor: Viewer) {
  if not actor.role.writes_rules() { fail calls.forbidden("Only an analyst can post a rule.") }
}

// Whether this account can look after a rule. An invitee's can, though they haven't accepted yet.
pub fn is_analyst(accounts: Members, id: Str) -> Bool {
  accounts.get(id) is some(member)
    and roles.with_rank(member.role).writes_rules()
    and not member.disabled
}

pub fn check_may_name(viewer: Viewer) {
  if not viewer.role.writes_rules() { fail calls.forbidden("Only an analyst can name readers.") }
}

// Returns none unless this account can sign in as a developer or a tester.
pub fn reader_role(accounts: Members, id: Str) -> ReaderRole? {
  member = try accounts.get(id)
  if member.invited or member.disabled { return none }
  roles.with_rank(member.role).as_reader()
}

// To chase is to name, excuse or remind readers, or to set the due date.
pub type RuleAction = close | chase | reword | rename | archive | hand_over

// Returns why the viewer may not do `action` to this rule, or none if they may. The rule's screen
// asks this too, so it offers only what the server would allow.
pub fn refusal(viewer: Viewer, saved: Rule, action: RuleAction) -> Str? {
  who_may(action, viewer.role, is_own: saved.analyst_id == viewer.id)
}

table who_may(action: RuleAction, role: Role, is_own: Bool) -> Str? {
  :close or :hand_over | :admin             | _    => none
  :hand_over           | _                  | _    => "Only an admin can hand a rule over."
  _                    | :analyst or :admin | true => none
  :close               | _                  | _    => "Only this rule's analyst or an admin can close its round."
  :chase               | _                  | _    => "Only this rule's analyst can say who reads it, and by when."
  :reword              | _                  | _    => "Only this rule's analyst can reword it."
  :rename or :archive  | _                  | _    => "Only this rule's analyst can change it."
}

pub fn rule_to_change(db: State, actor: Viewer, id: Str, action: RuleAction) -> Rule {
  saved = rule(db, actor, id)
  if refusal(actor, saved, action) is some(reason) { fail calls.forbidden(reason) }
  saved
}

pub fn round_to_chase(db: State, actor: Viewer, key: RoundKey) -> Round {
  _ = rule_to_change(db, actor, key.0, :chase)
  if db.closings.has(key) { fail calls.invalid("This round has already been closed.") }
  round(db, actor, key)
}

pub fn may_answer(viewer: Viewer, asked: Round) -> Bool {
  viewer.role.as_reader() is not none and asked.analyst_id != viewer.id
}

// Returns the actor's sheet, which is blank at first, or fails with why they can't answer.
pub fn sheet_to_fill(db: State, actor: Viewer, key: RoundKey) -> Sheet {
  analyst_id = round(db, actor, key).analyst_id
  role = actor.role.as_reader() else fail calls.forbidden("Only developers and testers can answer.")
  if analyst_id == actor.id {
    fail calls.forbidden("You can't answer a round that you opened.")
  }

  if db.closings.has(key) {
    fail calls.invalid("This round has closed, so that wasn't saved.")
  }

  var sheet = own_sheet(db, actor, key) else Sheet { reading: Reading { role, choices: Map() } }

  // A note or a mark isn't an answer, so it doesn't settle which role they count in.
  if not sheet.has_ever_answered() { sheet.reading.role = role }
  sheet
}

// ## Secrets

// Returns none if the viewer may not know what the analyst intends.
pub fn intentions(db: State, viewer: Viewer, key: RoundKey) -> List<Intent>? {
  claim result == if db.intentions.row(key)?.owner == viewer.id { db.intents_in(key) } else { none }

  stored = try db.intentions.get(key)
  stored.read(private_rows.read_as(viewer.id))
}

pub fn own_sheet(db: State, viewer: Viewer, key: RoundKey) -> Sheet? {
  claim if db.sheets.row((key.0, key.1, viewer.id)) is some(row) and row.owner == viewer.id {
    identical(result, some(unlock(row)))
  } else {
    result is none
  }

  stored = try db.sheets.get((copy key.0, key.1, copy viewer.id))
  stored.read(private_rows.read_as(viewer.id))
}

// Leaves out anyone who has answered nothing, or it would show that they'd written a note.
pub spec fn turnout(db: State, key: RoundKey) -> [Progress] {
  db.sheets_in(key).map(progress_on).filter(reader => reader.answered > 0)
}

spec fn progress_on(stored: Private<Sheet>) -> Progress {
  reading = unlock(stored).reading
  Progress { reader_id: stored.owner, role: reading.role, answered: reading.choices.size }
}

pub fn progress(db: State, _viewer: Viewer, key: RoundKey) -> List<Progress> {
  claim result == turnout(db, key)

  everyone = db.locked_sheets(key).map(stored => {
    sheet = unlock(stored)
    Progress {
      reader_id: stored.owner,
      role: sheet.reading.role,
      answered: sheet.reading.choices.size,
    }
  })

  prove everyone == db.sheets_in(key).map(progress_on)
  everyone.filter(reader => reader.answered > 0)
}

// `sheets` has each reader's id too.
pub data Revealed { closing: Closing, intents: List<Intent>, sheets: List<(Text, Sheet)> }

// This is the only way to show someone else's answers. A later round often repeats some cases, so
// while one is open, the earlier rounds are put away from all but the rule's analyst.
pub fn revealed(db: State, viewer: Viewer, key: RoundKey) -> Revealed? {
  claim (result is not none)
    == (db.closings.row(key) is not none
      and db.rulebook.row(key.0) is some(its_rule)
      and (its_rule.analyst_id == viewer.id
        or db.closings.row((key.0, its_rule.latest_round)) is not none))

  // All of it comes from the round that was asked for, and no reader is left out.
  claim if result is some(shown) {
    db.closings.row(key) == shown.closing
      and db.intents_in(key) == shown.intents
      and identical(shown.sheets, db.sheets_in(key).map(it => (copy it.owner, unlock(it))))
  }

  saved = try db.rulebook.get(key.0)
  if saved.analyst_id != viewer.id and not db.closings.has((copy key.0, saved.latest_round)) {
    return none
  }

  closing = try db.closings.get(key)
  intents = unlock(db.intentions.get(key) else panic("a round is saved with its intentions"))
  sheets = db.locked_sheets(key).map(stored => (copy stored.owner, unlock(stored)))
  Revealed { closing, intents, sheets }
}
