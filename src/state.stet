// What the server saves, and the rules that it follows. Rows are held in memory, and each change is
// synced to a log on disk before the reply is sent.
part on_record
part precedents
part proofs/state
part soundness
part standing

import calls
import time
import server/members
import server/private_rows
import server/private_rows { Private }
import server/saved_state
import server/store
import ../share/likeness
import ../share/likeness { wording_key }
import ../share/questions { Case, Heading, Intent, Note, Wording, max_cases }
import ../share/reading { Choice, ReaderRole, Status, Verdict }
import ../share/roles { Role }
import ./judging
import ./judging { Reading, Vote }
import ./meaning { meaning_of }
import ./safeguards

// A form shows the message that follows each `where`.
pub type UserName = Text
  where not it.is_blank() and it.char_count() <= 100, "Enter a name of up to 100 characters."

// `analyst_id` is whoever looks after the rule now. Its rounds are numbered from 1, and its current
// wording is its latest round's.
pub data Rule { heading: Heading, analyst_id: Text, latest_round: Int, is_archived: Bool = false }

// A rule's id and a round's number.
pub type RoundKey = (Text, Int)

pub data Round { wording: Wording, cases: List<Case>, analyst_id: Text, opened_at: Moment }
  where 1 <= cases.size <= max_cases

// `role` is the one that the reader had when they were named.
pub data Naming { role: ReaderRole, is_excused: Bool = false }

// A round's named readers, by id. A round that opens with nobody named never has one of these.
pub data Roster { readers: Map<Text, Naming>, reminded_at: Moment? = none }

// Whether this reader is named, and hasn't been excused.
pub fn Roster.awaits(self, reader_id: Str) -> Bool { @readers.get(reader_id)?.is_excused == false }

// A round is open until it has one of these.
pub data Closing { verdict: Verdict, closed_by: Text, closed_at: Moment }

// All that one reader has said in one round. The notes go by the position of the case, and the
// marked words by their positions in the wording.
pub data Sheet {
  reading: Reading,
  notes: Map<Int, Note> = Map(),
  marked_words: Set<Int> = Set(),
  has_cleared: Bool = false,  // Nothing else is kept of an answer that was cleared.
}

// A reader's first answer settles which role they count in, even if they clear it.
pub fn Sheet.has_ever_answered(self) -> Bool { @has_cleared or not @reading.choices.is_empty() }

pub fn Sheet.note(self, case: Int) -> Note { @notes.get(case) else "" }

// main.stet lists the only functions that can look inside the private rows.
pub type State {
  // By user id. Show these to others, and not email addresses.
  pub names: store.Table<Text, UserName> = store.Table(),
  pub rulebook: store.Table<Text, Rule> = store.Table(),  // by id
  pub rounds: store.Table<RoundKey, Round> = store.Table(),
  pub closings: store.Table<RoundKey, Closing> = store.Table(),
  pub rosters: store.Table<RoundKey, Roster> = store.Table(),
  pub due_dates: store.Table<RoundKey, time.Date> = store.Table(),  // Each is a day by UTC.

  // One Intent for each case. They're owned by the analyst who opened the round.
  pub intentions: store.Table<RoundKey, Private<List<Intent>>> = store.Table(),

  // By rule, round and reader. Each is owned by its reader.
  pub sheets: store.Table<(Text, Int, Text), Private<Sheet>> = store.Table(),
}

pub State is store.Tables

// Reads a row, whoever owns it. main.stet lists the functions that may call this.
pub fn unlock<T: Copy + Owned>(stored: Private<T>) -> T {
  claim never panics
  claim terminates
  claim identical(some(result), stored.read(private_rows.read_as(stored.owner)))

  stored.read(private_rows.read_as(stored.owner)) else panic("its owner can read it")
}

// Returns a round's sheets, still locked.
pub fn State.locked_sheets(self, key: RoundKey) -> List<Private<Sheet>> {
  claim identical(result, @sheets_in(key))

  rows = @sheets.all().under(key).to_list()

  // The walk and the claim have the same keys, and both are in order.
  spec wanted = @sheets.entries().filter(row => is_in(key, row.0))
  proof same_members_sorted(rows.map(it => copy it.0), wanted.map(it => copy it.0), (a, b) => a < b)
  prove rows.size == wanted.size
  prove every i in 0..rows.size { identical(rows[i], wanted[i]) }
  rows.map(row => copy row.1)
}

pub const database = saved_state.Database<State>.new()

// Users sign in with an email address that they've shown is theirs. Their session is in a cookie.
pub const store_options: saved_state.Options = saved_state.Options {
  members: members.Options {
    token_transport: :cookie,
    names: :confirmed_emails,
    // So that an admin who leaves can be removed by another. Any admin can then demote or disable
    // the rest.
    top_role: Role.admin.rank,
  },
}

pub State is saved_state.Stored {
  keeps_members = true
  keeps_jobs = true
  staff_role = Role.admin.rank  // The lowest rank for an export that takes `Staff`.

  // This runs after every change, whichever mutation, job or sign-up made it. If a rule is broken,
  // nothing is saved. Each `proved require` shows that no route can get that far.
  fn rules(before: State, after: State, edit tx: saved_state.Tx) {
    // main.stet lets these rules read private rows, and only these parts of them do.
    claim never uses private_rows.read_as except [
      safeguards.intents_for,
      safeguards.sheets_are_their_readers,
      State.first_reversal,
      State.verdict_on,
    ]

    // A new table doesn't compile until it's listed here, so that its rules aren't forgotten.
    State {
      names: _,
      rulebook: _,
      rounds: _,
      closings: _,
      rosters: _,
      due_dates: _,
      intentions: _,
      sheets: _,
    } = after

    // ## People and rules
    kept_names = tx.keeps_rule(
      "only an admin can set someone else's name",
      safeguards.names_are_their_owners(before, after, tx),
    )
    proved require kept_names

    kept_analysts = tx.keeps_rule(
      "only its analyst changes a rule, though an admin can hand it over between rounds",
      safeguards.rules_are_their_analysts(before, after, tx),
    )
    proved require kept_analysts

    // ## Opening a round
    kept_turns = tx.keeps_rule(
      "only a rule's analyst opens its rounds, one at a time",
      safeguards.rounds_open_in_turn(before, after, tx),
    )
    proved require kept_turns

    kept_questions = tx.keeps_rule(
      "a round's wording, cases and intended outcomes never change",
      safeguards.questions_are_fixed(before, after),
    )
    proved require kept_questions

    kept_rewording = tx.keeps_rule(
      "a wording that was misread is never asked again",
      safeguards.misread_wordings_stay_out(before, after),
    )
    proved require kept_rewording

    kept_consistency = tx.keeps_rule(
      "no two of a round's cases contradict each other",
      safeguards.cases_are_consistent(before, after),
    )
    proved require kept_consistency

    kept_meaning = tx.keeps_rule(
      "no round goes against what a reader chose under its wording",
      safeguards.wordings_keep_their_meaning(before, after),
    )
    proved require kept_meaning

    kept_new_cases = tx.keeps_rule(
      "a round asks a situation that its rule hasn't",
      safeguards.rounds_ask_anew(before, after),
    )
    proved require kept_new_cases

    // ## While it's open
    kept_rosters = tx.keeps_rule(
      "only a rule's analyst names, excuses and reminds its readers, until the round closes",
      safeguards.rosters_are_their_analysts(before, after, tx),
    )
    proved require kept_rosters

    kept_dates = tx.keeps_rule(
      "only a rule's analyst sets an open round's due date, and never to a day that has passed",
      safeguards.due_dates_are_their_analysts(before, after, tx),
    )
    proved require kept_dates

    kept_readers = tx.keeps_rule(
      "developers and testers answer for themselves, in one role, and not in their own round",
      safeguards.sheets_are_their_readers(before, after, tx),
    )
    proved require kept_readers

    kept_answers = tx.keeps_rule(
      "no answer changes after its round has closed",
      safeguards.answers_are_in_time(before, after),
    )
    proved require kept_answers

    // ## Closing it
    kept_closings = tx.keeps_rule(
      "a round is closed once, and only by its rule's analyst or an admin",
      safeguards.closings_are_allowed(before, after, tx),
    )
    proved require kept_closings

    kept_verdicts = tx.keeps_rule(
      "a round gets the verdict that its answers earn",
      safeguards.verdicts_are_earned(before, after),
    )
    proved require kept_verdicts
  }

  // A new build's first start runs this with an empty `before`, and so tests all the rows. Later
  // changes need no test, since the last line proves that they keep the rows sound.
  fn invariants(before: State, after: State, edit checks: saved_state.Checks) {
    checks.guard_rule("the rows fit together", before.rulebook.size() > 0 or after.passes_audit())
    proved require if before.is_sound() and checks.have_passed() { after.is_sound() }
  }
}
