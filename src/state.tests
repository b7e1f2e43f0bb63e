// These tests break each rule in `State.rules` on purpose. The mutations never do, so nothing else
// would notice if a rule were weakened or removed.

import ../share/questions { Situation }
import ../share/reading { ReaderRole }
import ./answers { CaseRef }
import ./rounds

// Ann's rule "r" has one round, which is open. Dev has answered it.
fn sample() -> State {
  var db = State {}
  open_round(edit db, "r", 1, "ann")
  answer(edit db, "dev", :developer, 0)
  db
}

fn answer(edit db: State, reader_id: Str, role: ReaderRole, outcome: Int, round: Int = 1) {
  var reading = Reading { role, choices: Map() }
  reading.choices[0] = :outcome(outcome)
  db.sheets.put(("r", round, reader_id), Private(reader_id, Sheet { reading }))
}

fn open_round(edit db: State, id: Str, number: Int, analyst_id: Str, wording: Wording = "Pay it.") {
  db.rulebook.put(id, Rule { heading: Heading { title: "Rule" }, analyst_id, latest_round: number })
  db.rounds.put((id, number), round_by(analyst_id, wording, situations: ["Case {number}"]))
  db.intentions.put((id, number), intending(analyst_id, 0))
}

fn round_by(analyst_id: Str, wording: Wording, situations: List<Situation> = ["New"]) -> Round {
  cases = situations.map(situation => Case { situation, outcomes: ["Yes", "No"] })
  Round { wording, cases, analyst_id, opened_at: Moment.epoch() }
}

fn intending(analyst_id: Str, outcome: Int) -> Private<List<Intent>> {
  intents: List<Intent> = [Intent { outcome, reason: "" }]
  Private(analyst_id, intents)
}

fn intending_each(outcomes: [Int]) -> Private<List<Intent>> {
  Private("ann", outcomes.map(outcome => Intent { outcome, reason: "" }))
}

// Returns whether the rules let this user make this edit.
fn is_allowed(user_id: Str, role: Role, make_edit: fn(edit State), from: State = sample()) -> Bool {
  var after = copy from, tx = saved_state.fake_tx(user_id, Moment.epoch(), role.rank)
  make_edit(edit after)
  saved_state.run_rules(from, after, edit tx)
  tx.broken_rule is none
}

test "only an admin can set someone else's name" {
  expect is_allowed("ann", :analyst, db => db.names.put("ann", "Ann"))
  expect not is_allowed("bo", :analyst, db => db.names.put("ann", "Ann"))
  expect is_allowed("bo", :admin, db => db.names.put("ann", "Ann"))
}

test "a round's wording, cases and intended outcomes never change" {
  expect not is_allowed("ann", :admin, db => db.rounds.put(("r", 1), round_by("ann", "Don't.")))
  expect not is_allowed("ann", :admin, db => db.rounds.remove(("r", 1)))
  expect not is_allowed("ann", :admin, db => db.intentions.put(("r", 1), intending("ann", 1)))
}

test "only its analyst changes a rule, though an admin can hand it over between rounds" {
  expect is_allowed("amy", :analyst, db => open_round(edit db, "s", 1, "amy"))
  expect not is_allowed("dev", :developer, db => open_round(edit db, "s", 1, "dev"))
  expect not is_allowed("amy", :analyst, db => open_round(edit db, "s", 1, "ann"))
  expect not is_allowed("ann", :analyst, db => db.rulebook.remove("r"))
  expect is_allowed("ann", :analyst, db => retitle(edit db))
  expect not is_allowed("amy", each(:analyst, :admin), db => retitle(edit db))

  closed = closed_sample()
  expect is_allowed("amy", :admin, db => hand_over(edit db), from: closed)
  expect not is_allowed("amy", :admin, db => hand_over(edit db))
  for id in ["ann", "amy"] {
    expect not is_allowed(id, :analyst, db => hand_over(edit db), from: closed)
  }
}

test "an admin who hands a rule over changes nothing else about it" {
  expect not is_allowed("amy", :admin, db => {
    hand_over(edit db)
    retitle(edit db)
  }, from: closed_sample())
}

fn hand_over(edit db: State) {
  _ = db.rulebook.update("r", rule => { rule.analyst_id = "amy" })
}

fn retitle(edit db: State) {
  _ = db.rulebook.update("r", rule => { rule.heading.title = "New" })
}

test "only a rule's analyst opens its rounds, one at a time" {
  closed = closed_sample()
  expect is_allowed("ann", :analyst, db => open_round(edit db, "r", 2, "ann"), from: closed)
  expect not is_allowed("ann", :analyst, db => open_round(edit db, "r", 3, "ann"), from: closed)
  expect not is_allowed("amy", :analyst, db => open_round(edit db, "r", 2, "amy"), from: closed)
  expect not is_allowed("ann", :analyst, db => open_round(edit db, "r", 2, "ann", "Don't."))
  expect not is_allowed("ann", :analyst, db => open_round(edit db, "s", 2, "ann"))
  expect not is_allowed("amy", :analyst, db => db.rounds.put(("s", 1), round_by("amy", "Don't.")))
}

// Returns whether Ann may open round 2, and make this edit in the same change.
fn may_reword_and(make_edit: fn(edit State)) -> Bool {
  is_allowed("ann", :analyst, db => {
    open_round(edit db, "r", 2, "ann")
    make_edit(edit db)
  }, from: closed_sample())
}

test "a new round, its intended outcomes and its rule's latest number go together" {
  expect may_reword_and(_ => {})
  expect not may_reword_and(db => db.rounds.put(("r", 2), round_by("amy", "Pay it.")))
  expect not may_reword_and(db => db.intentions.put(("r", 2), intending("amy", 0)))
  expect not may_reword_and(db => db.intentions.remove(("r", 2)))
  expect not may_reword_and(db => db.rounds.remove(("r", 2)))
  expect not may_reword_and(db => {
    _ = db.rulebook.update("r", rule => { rule.latest_round = 1 })
  })
}

fn name(edit db: State, ids: [Str], round: Int = 1, is_excused: Bool = false) {
  readers = Map.of(ids, id => (Text(id), Naming { role: :developer, is_excused }))
  db.rosters.put(("r", round), Roster { readers })
}

test "only a rule's analyst names, excuses and reminds its readers, until the round closes" {
  var named = sample()
  name(edit named, ["dev"])
  expect is_allowed("ann", :analyst, db => name(edit db, ["dev", "dan"]), from: named)
  expect is_allowed("ann", :analyst, db => name(edit db, ["dev"], is_excused: true), from: named)
  for (id, role) in [("amy", Role.analyst), ("amy", Role.admin), ("ann", Role.developer)] {
    expect not is_allowed(id, role, db => name(edit db, ["dev", "dan"]), from: named)
  }

  expect not is_allowed("ann", :analyst, db => name(edit db, ["dan"]), from: named)
  expect not is_allowed("ann", :analyst, db => db.rosters.remove(("r", 1)), from: named)
  close(edit named, "ann")
  expect not is_allowed("ann", :analyst, db => name(edit db, ["dev", "dan"]), from: named)
  expect not is_allowed(
    "ann",
    :analyst,
    db => name(edit db, ["dev"], is_excused: true),
    from: named,
  )
}

test "a round that opens with nobody named stays so" {
  expect may_reword_and(db => name(edit db, ["dev"], round: 2))
  expect not is_allowed("ann", :analyst, db => name(edit db, ["dev"], round: each(1, 2)))
}

// It's day 0 in these tests.
fn set_due(edit db: State, day: time.DayNumber, round: Int = 1) {
  db.due_dates.put(("r", round), time.Date.from_day_number(day))
}

test "only a rule's analyst sets an open round's due date, and never to a day that has passed" {
  expect is_allowed("ann", :analyst, db => set_due(edit db, 0))
  expect may_reword_and(db => set_due(edit db, 0, round: 2))
  expect not is_allowed("ann", :analyst, db => set_due(edit db, -1))
  expect not is_allowed("ann", :analyst, db => set_due(edit db, 0, round: 2))
  expect not is_allowed("amy", :admin, db => set_due(edit db, 0))

  var dated = sample()
  set_due(edit dated, -5)
  expect is_allowed("ann", :analyst, db => db.due_dates.remove(("r", 1)), from: dated)
  expect not is_allowed("amy", :analyst, db => db.due_dates.remove(("r", 1)), from: dated)
  close(edit dated, "ann")
  expect not is_allowed("ann", :analyst, db => set_due(edit db, 1), from: dated)
  expect not is_allowed("ann", :analyst, db => db.due_dates.remove(("r", 1)), from: dated)
}

test "developers and testers answer for themselves, in one role, and not in their own round" {
  expect is_allowed("tess", :tester, db => answer(edit db, "tess", :tester, 0))
  expect is_allowed("dev", each(:developer, :tester), db => answer(edit db, "dev", :developer, 1))
  expect not is_allowed("dev", :tester, db => answer(edit db, "dev", :tester, 0))
  expect not is_allowed("tess", :tester, db => answer(edit db, "tess", :developer, 0))
  expect not is_allowed("dan", :developer, db => answer(edit db, "dev", :developer, 1))
  expect not is_allowed("amy", :analyst, db => answer(edit db, "amy", :tester, 0))
  expect not is_allowed("ann", :tester, db => answer(edit db, "ann", :tester, 0))
  expect not is_allowed("tess", :tester, db => answer(edit db, "tess", :tester, 0, round: 2))
  expect not is_allowed("ann", :admin, db => db.sheets.remove(("r", 1, "dev")))

  // A second sheet of their own, under another id, would count them twice.
  expect not is_allowed("dev", :developer, db => {
    db.sheets.put(("r", 1, "dan"), db.locked_sheets(("r", 1))[0])
  })
}

test "a reader's first answer is in the role that they have then, whatever they did before" {
  var doubted = sample()
  doubts = Sheet { reading: Reading { role: :tester, choices: Map() }, marked_words: Set.of([0]) }
  doubted.sheets.put(("r", 1, "bo"), Private("bo", doubts))
  expect is_allowed("bo", :developer, db => answer(edit db, "bo", :developer, 0), from: doubted)
  expect not is_allowed("bo", :developer, db => answer(edit db, "bo", :tester, 0), from: doubted)
}

fn clear(edit db: State, role: ReaderRole, has_cleared: Bool = true) {
  sheet = Sheet { reading: Reading { role, choices: Map() }, has_cleared }
  db.sheets.put(("r", 1, "dev"), Private("dev", sheet))
}

test "only its reader clears an answer, until the round closes, and that doesn't free their role" {
  expect is_allowed("dev", each(:developer, :tester), db => clear(edit db, :developer))
  expect not is_allowed("dan", :developer, db => clear(edit db, :developer))
  expect not is_allowed("dev", :developer, db => clear(edit db, :developer), from: closed_sample())
  expect not is_allowed("dev", :tester, db => clear(edit db, :tester))
  expect not is_allowed("dev", :developer, db => clear(edit db, :developer, has_cleared: false))

  var cleared = sample()
  clear(edit cleared, :developer)
  expect is_allowed("dev", :tester, db => answer(edit db, "dev", :developer, 0), from: cleared)
  expect not is_allowed("dev", :tester, db => answer(edit db, "dev", :tester, 0), from: cleared)
}

fn close(edit db: State, closed_by: Str, verdict: Verdict = :too_few_answers) {
  db.closings.put(("r", 1), Closing { verdict, closed_by, closed_at: Moment.epoch() })
}

fn closed_sample() -> State {
  var db = sample()
  close(edit db, "ann")
  db
}

test "no answer changes after its round has closed" {
  id = each("dev", "dan")
  expect not is_allowed(
    id,
    :developer,
    db => answer(edit db, id, :developer, 1),
    from: closed_sample(),
  )
}

test "a round is closed once, and only by its rule's analyst or an admin" {
  expect is_allowed("ann", :analyst, db => close(edit db, "ann"))
  expect is_allowed("amy", :admin, db => close(edit db, "amy"))
  expect not is_allowed("amy", :admin, db => close(edit db, "ann"))
  expect not is_allowed("amy", each(:analyst, :tester), db => close(edit db, "amy"))
  expect not is_allowed("ann", :developer, db => close(edit db, "ann"))
  expect not is_allowed("amy", :admin, db => close(edit db, "amy"), from: closed_sample())
  expect not is_allowed("ann", :admin, db => db.closings.remove(("r", 1)), from: closed_sample())
}

test "a round isn't closed before it has opened" {
  var unopened = sample()
  unopened.rounds.remove(("r", 1))
  expect not is_allowed("ann", :analyst, db => close(edit db, "ann"), from: unopened)
}

test "a round gets the verdict that its answers earn" {
  expect not is_allowed(
    "ann",
    :analyst,
    db => close(edit db, "ann", verdict: each(:understood, :misread)),
  )
}

test "a wording that was misread is never asked again" {
  var misread = sample()
  close(edit misread, "ann", verdict: :misread)
  expect not is_allowed("ann", :analyst, db => open_round(edit db, "r", 2, "ann"), from: misread)
  expect is_allowed(
    "ann",
    :analyst,
    db => open_round(edit db, "r", 2, "ann", wording: "No."),
    from: misread,
  )
}

test "a round asks a situation that its rule hasn't" {
  expect may_reword_and(db => db.rounds.put(("r", 2), round_by("ann", "No.", situations: ["New"])))
  expect not may_reword_and(db => {
    db.rounds.put(("r", 2), round_by("ann", "No.", situations: [each("Case 1", "CASE  1")]))
  })

  // Another rule may ask what this one has.
  expect is_allowed("ann", :analyst, db => open_round(edit db, "s", 1, "ann"))
}

test "no round goes against what a reader chose under its wording" {
  // Dev chose "Yes" for Case 1.
  (wording, intended) = (each("Pay it.", "PAY it.", "Pay it now."), each(0, 1))
  is_allowed_now = may_reword_and(db => {
    db.rounds.put(("r", 2), round_by("ann", wording, situations: ["New", "case 1"]))
    db.intentions.put(("r", 2), intending_each([0, intended]))
  })

  expect is_allowed_now == (intended == 0 or wording == "Pay it now.")
}

test "no two of a round's cases contradict each other" {
  (situation, intended) = (each("New", "NEW ", "Newer"), each(0, 1))
  is_allowed_now = may_reword_and(db => {
    db.rounds.put(("r", 2), round_by("ann", "No.", situations: ["New", situation]))
    db.intentions.put(("r", 2), intending_each([0, intended]))
  })

  expect is_allowed_now == (intended == 0 or situation == "Newer")
}

test "a rule can't go back to an earlier round" {
  var reworded = closed_sample()
  open_round(edit reworded, "r", 2, "ann")
  expect not is_allowed("ann", :analyst, db => open_round(edit db, "r", 1, "ann"), from: reworded)
}

// ## The audit at a start

// Round 1 has closed, and round 2 is open.
fn passes_after(spoil: fn(edit State)) -> Bool {
  var db = closed_sample()
  open_round(edit db, "r", 2, "ann")
  spoil(edit db)
  db.passes_audit()
}

test "the audit finds rounds that are missing or out of turn" {
  expect passes_after(_ => {})
  expect not passes_after(db => db.rulebook.remove("r"))
  expect not passes_after(db => db.rounds.remove(("r", each(1, 2))))
  expect not passes_after(db => db.closings.remove(("r", 1)))
  expect not passes_after(db => open_round(edit db, "r", 1, "ann"))
  expect not passes_after(db => name(edit db, ["dev"], round: 3))
}

test "the audit finds intended outcomes and answers that don't fit their round" {
  expect not passes_after(db => db.intentions.remove(("r", 2)))
  expect not passes_after(db => db.intentions.put(("r", 2), intending("amy", 0)))
  expect not passes_after(db => db.intentions.put(("r", 2), intending("ann", 2)))
  expect not passes_after(db => db.intentions.put(("r", 2), Private("ann", List<Intent>())))
  expect not passes_after(db => answer(edit db, "tess", :tester, 2, round: 2))
  expect not passes_after(db => answer(edit db, "tess", :tester, 0, round: 3))
  expect not passes_after(db => db.sheets.put(("r", 2, "tess"), db.locked_sheets(("r", 1))[0]))
}

test "the audit finds a verdict of understood that doesn't agree with the answers" {
  expect not passes_after(db => close(edit db, "ann", verdict: :understood))
  expect not passes_after(db => answer(edit db, "tess", :tester, 0))
  expect passes_after(db => {
    answer(edit db, "tess", :tester, 0)
    close(edit db, "ann", verdict: :understood)
  })
}

test "the audit finds a round that's understood without one of its named readers" {
  is_excused = each(false, true)
  expect is_excused == passes_after(db => {
    answer(edit db, "tess", :tester, 0)
    name(edit db, ["dev", "dan"], is_excused: is_excused)
    close(edit db, "ann", verdict: :understood)
  })
}

test "rows that were saved before this build are audited" {
  var saved = State {}
  var tx = saved_state.fake_tx("ann", Moment.epoch(), Role.analyst.rank)
  open_round(edit saved, "r", 1, "ann")
  saved.intentions.put(("r", 1), intending("ann", 2))
  saved_state.run_rules(State {}, saved, edit tx)
  expect tx.broken_rule is some(broken) and broken.text() == "the rows fit together"
}

test "rounds that an older build opened are kept, and are judged as before" {
  // Round 2 only repeats round 1's case, and offers one outcome twice.
  var db = closed_sample()
  open_round(edit db, "r", 2, "ann")
  repeated: List<Case> = [Case { situation: "Case 1", outcomes: ["Don't pay", "Don’t pay"] }]
  db.rounds.put(("r", 2), Round { ..round_by("ann", "Pay it."), cases: repeated })
  expect db.passes_audit()

  finish_and_close(edit db, 2, [0])
  expect db.status(("r", 2)) is :understood and db.passes_audit()
}

test "a round that contradicts itself, which an older build opened, goes on and keeps its verdict" {
  var db = State {}
  open_round(edit db, "r", 1, "ann")
  db.rounds.put(("r", 1), round_by("ann", "Pay it.", situations: ["Day 30", "Day 30"]))
  db.intentions.put(("r", 1), intending_each([0, 1]))
  expect db.passes_audit()

  finish_and_close(edit db, 1, [0, 1])
  expect db.status(("r", 1)) is :understood and db.passes_audit()
}

// Dev and Tess choose these outcomes, and Ann closes the round. The rules have to allow each step.
fn finish_and_close(edit db: State, round: Int, outcomes: [Int]) {
  for (id, role) in [("dev", Role.developer), ("tess", Role.tester), ("ann", Role.analyst)] {
    before = copy db
    var tx = saved_state.fake_tx(id, Moment.epoch(), role.rank)
    if role is :analyst {
      rounds.close(edit db, edit tx, "r", round)
    } else {
      for case, outcome in outcomes {
        answers.choose(edit db, edit tx, CaseRef { rule_id: "r", round, case }, :outcome(outcome))
      }
    }

    saved_state.run_rules(before, db, edit tx)
    expect tx.broken_rule is none
  }
}
