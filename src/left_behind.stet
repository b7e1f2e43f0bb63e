// The rules whose analyst has left, which are waiting for every admin.
//
// A query that reads the accounts can't take `db`, and so a page runs it every few seconds. That's
// why this isn't part of `rulebook.overview`, which is long and is everyone's.
import server/backend { Request, Staff, User }
import server/members { Members }
import server/saved_state
import ../share/roles
import ./access
import ./rulebook
import ./rulebook { Step, Task }
import ./state { database, RoundKey, Rule, State }

export query tasks(staff: Staff, request: Request) -> List<Task> {
  // The accounts are read last, so that they have every analyst whom the rules name.
  (rows, accounts) = (database.state(), database.members())
  saved_state.read(request, rows, db => tasks_in(db, accounts, User.of_staff(staff)))
}

// Whether the rule still needs work, and its analyst is deleted, disabled, or in another role.
spec fn is_left_behind(db: State, accounts: Members, id: Str) -> Bool {
  db.rulebook.row(id) is some(rule)
    and not rule.is_archived
    and not db.stands_at((id, rule.latest_round), :understood)
    and if accounts.get(rule.analyst_id) is some(account) {
      account.disabled or roles.with_rank(account.role) is not :analyst | :admin
    }
}

fn tasks_in(db: State, accounts: Members, admin: User) -> List<Task> {
  claim if db.is_sound() and roles.with_rank(admin.role) is :admin { succeeds }
  claim if succeeds {
    every id: Text {
      (any task in result { task.id == id }) == is_left_behind(db, accounts, id)
    }
  }

  claim if succeeds {
    every task in result {
      task.rule.id == task.id
        and task.rule.is_current(db)
        and task.step == if task.rule.status is :open { :close_for_leaver } else { :hand_over }
    }
  }

  access.all_rules(db, access.viewer(admin))
    .filter_map(((id, rule)) => task_for(db, accounts, id, rule))
}

fn task_for(db: State, accounts: Members, id: Str, rule: Rule) -> Task? {
  if rule.is_archived or access.is_analyst(accounts, rule.analyst_id) { return none }
  key: RoundKey = (id, rule.latest_round)
  step: Step = match db.status(key) {
    :open => :close_for_leaver
    :misread | :too_few_answers => :hand_over
    :understood => return none
  }

  round = db.rounds.get(key) else panic("a rule is saved with its latest round")
  Task { id, rule: rulebook.listed(db, key, rule, round), step }
}
