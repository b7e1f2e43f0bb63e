// The rounds after a rule's first: who opens one, what it may ask, and what it starts with.
import random
import tasks
import test_tabs { css }
import time
import server/scenarios { becomes_true, wait }
import ../share/questions { Outcome, Situation, Wording }
import ./helpers {
  Team, case, first_admin, gather, hold_split_round, later_round, reader_rows, retyped, rule_asking,
  rule_for, sample_rule,
}
import ./main { play }
import ./proposals { Proposal, ProposedCase }
import ./rounds
import ./rule_page

with scenarios

const within_30_days: Wording = "The insured's claim must be reported within 30 days."
const by_day_30: Wording = "The insured's claim must be reported by the 30th day after the loss."

const in_march: Situation = "Lost on 1 March, reported on 31 March."
const in_may: Situation = "Lost on 1 May, reported on 2 June."
const in_july: Situation = "Lost on 1 July, reported on 9 July."

const no_new_case =
  "Readers have seen the answer to every case. Add a new case, or change the details of one."

fn accept(situation: Situation) -> ProposedCase { case(situation, ["Accept it", "Reject it"], 0) }
fn reject(situation: Situation) -> ProposedCase { case(situation, ["Accept it", "Reject it"], 1) }

// Ann closes the open round, once Dev and Tess have answered it like this.
fn close_after(team: Team, id: Str, by_dev: Str = "", by_tess: Str = "") {
  round = team.ann.statuses(id).size
  team.dev.answer(id, by_dev, round: round)
  team.tess.answer(id, by_tess, round: round)
  team.ann.close(id, round: round)
}

// Returns why Ann's next round was refused, or none if it opened.
fn propose(team: Team, id: Str, proposal: Proposal) -> Text? {
  rewording = Server.rounds.reword(id, team.ann.statuses(id).size, proposal)
  team.ann.send(rewording) catch e { return e.message }
  none
}

fn ask(team: Team, id: Str, wording: Wording, cases: List<ProposedCase>) -> Text? {
  propose(team, id, Proposal { wording, cases })
}

// ## One round after another

test "answers to an earlier wording don't count for the current one" {
  play(() => {
    team = gather()
    id = team.ann.post(sample_rule())
    team.dev.answer(id, "abc")
    team.tess.answer(id, "abc")
    expect team.dev.statuses(id) == [:open]
    team.ann.close(id)
    expect team.dev.statuses(id) == [:understood]

    team.ann.reword(id, 1, "Report it in 30 days.")
    expect team.dev.statuses(id) == [:understood, :open]
    expect team.tess.answer(id, "abc", round: 1) fails e and e.message.contains("has closed")
    team.dev.answer(id, "abc", round: 2)
    team.ann.close(id, round: 2)
    expect team.dev.statuses(id) == [:understood, :too_few_answers]
  })
}

test "only the rule's analyst rewords it, once its round has closed" {
  play(() => {
    team = gather()
    id = team.ann.post(sample_rule())
    expect team.ann.reword(id, 1, "New.") fails e and e.message == "Close the open round first."
    team.ann.close(id)
    for other in [copy team.admin, team.admin.invite("Amy", :analyst), copy team.tess] {
      expect other.reword(id, 1, "New.") fails e
        and e.message == "Only this rule's analyst can reword it."
    }
  })
}

test "of two rewordings at once, one opens a round, which a stale Close leaves open" {
  play(() => {
    team = gather()
    id = team.ann.post(sample_rule())
    team.ann.close(id)
    rewording = Server.rounds.reword(id, 1, later_round(2))
    replies = tasks.map_index(2, _ => team.ann.post_call(rewording))
    expect replies.count(reply => reply.contains("Another round has been opened meanwhile.")) == 1
    expect team.ann.close(id) fails e and e.message.contains("already been closed")
    expect team.ann.statuses(id) == [:too_few_answers, :open]
  })
}

test "earlier results are put away from readers for as long as a later round is open" {
  play(() => {
    team = gather()
    id = team.ann.post(sample_rule())
    first_round = Server.rule_page.show(id, 1)
    team.ann.close(id)
    team.ann.reword(id, 1, "New.")
    expect team.tess.send(first_round).stage is :put_away
      and team.ann.send(first_round).stage is :closed(_)
    team.ann.close(id, round: 2)
    expect team.tess.send(first_round).stage is :closed(_)
  })
}

test "the analyst rewords a misread rule, and it's understood in round 2" with test_tabs {
  play(() => {
    team = gather()
    id = hold_split_round(team)
    team.ann.close(id)
    tab = team.ann.open_tab("/rules/{id}")
    tab.click("Reword the rule")
    expect tab.is_checked("Intend 1A")
      and tab.is_checked("Intend 2B")
      and tab.is_checked("Intend 3C")
    expect tab.value("Reason in case 3") == "A person decides."
    expect tab.count(css(".repeated")) == 3
    tab.click("Open round 2")
    expect tab.is_visible("This wording was misread in round 1. Reword it before you ask again.")

    tab.type("Wording", "Report a loss within 30 days of finding it.")
    tab.click("Remove case 1")
    tab.type("Situation in case 1", "A flood is reported on day 32.")
    expect tab.count(css(".repeated")) == 1
    expect tab.texts(css(".last-time .badge"))
      == ["Readers split", "A whole role misread", "Readers split"]
    tab.click("Open round 2")
    expect tab.texts(css(".situation"))
      == ["A flood is reported on day 32.", "A leak is found on day 40."]

    team.dev.answer(id, "bc", round: 2)
    team.tom.answer(id, "bc", round: 2)
    wait(2s)
    tab.click("Close the round")
    tab.click("Close it")
    expect tab.is_visible("Everyone read it alike")
    expect tab.texts(css("[role=tab]")) == ["Round 1 Misread", "Round 2 Understood"]
    tab.click("Round 1 Misread")
    expect tab.texts(css(".wording")) == ["Report a loss within 30 days."]
    expect not tab.is_visible("Reword the rule")
  })
}

test "a reader's screen moves on to the next round, with a blank sheet" with test_tabs {
  play(() => {
    team = gather()
    id = team.ann.post(sample_rule())
    team.tess.answer(id, "abb")
    tab = team.tess.open_tab("/rules/{id}")
    team.ann.close(id)
    expect becomes_true(5s, () => tab.is_visible("This wording wasn't read as intended"))
    expect not tab.is_visible("Reword the rule")
    team.ann.reword(id, 1, "Report a loss within 30 working days.")
    expect becomes_true(5s, () => tab.is_visible("0 of 3 answered"))
    tab.click("What changed since round 1")
    expect tab.has_text(css(".changes ins"), "working")
    tab.click("Round 1 Misread")
    expect tab.has_text(css(".empty"), "would give away round 2") and tab.count(css(".case")) == 0
    tab.visit("/rules/{id}/reword")
    expect tab.has_text(css(".empty"), "only by its analyst")
  })
}

// ## A misread wording

test "a wording that was misread can't be asked again, even two rounds later" {
  play(() => {
    team = gather()
    id = team.ann.post(sample_rule())
    team.tess.answer(id, "b")
    team.ann.close(id)
    refusal = "This wording was misread in round 1. Reword it before you ask again."
    expect team.ann.reword(id, 1, " REPORT a loss\nwithin  30 days.") fails e
      and e.message == refusal
    team.ann.reword(id, 1, "Report it in 30 days.")
    team.ann.close(id, round: 2)
    expect team.ann.reword(id, 2, "Report a loss within 30 days.") fails e and e.message == refusal

    // Nobody answered round 2, so its wording can be tried again.
    team.ann.reword(id, 2, "Report it in 30 days.")
    expect team.ann.statuses(id) == [:misread, :too_few_answers, :open]
    expect team.ann.page(id, round: 3).earlier_wording == "Report it in 30 days."
  })
}

// ## A new case

test "a rule can't pass on cases whose answers have all been shown" {
  play(() => {
    team = gather()
    id = team.ann.post(rule_asking(within_30_days, [accept(in_march)]))
    close_after(team, id, by_dev: "b")
    expect ask(team, id, by_day_30, [accept(in_march)]) == no_new_case
    expect ask(team, id, by_day_30, [accept("LOST ON 1 MARCH,  REPORTED ON 31 MARCH.")])
      == no_new_case
    expect team.ann.statuses(id) == [:misread]
    expect ask(team, id, by_day_30, [accept(in_march), reject(in_may)]) is none
    close_after(team, id, by_dev: "ab", by_tess: "ab")
    expect team.ann.statuses(id) == [:misread, :understood]
  })
}

test "a case isn't new if any round asked it, even one that nobody answered" {
  play(() => {
    team = gather()
    id = team.ann.post(rule_asking(within_30_days, [accept(in_march)]))
    close_after(team, id)
    expect ask(team, id, within_30_days, [reject(in_may)]) is none
    close_after(team, id)
    expect ask(team, id, within_30_days, [reject(in_may), accept(in_march)]) == no_new_case
    expect ask(team, id, within_30_days, [reject(in_march), accept(in_july)]) is none
  })
}

test "a repeated case still counts beside a new one" {
  play(() => {
    team = gather()
    id = team.ann.post(rule_asking(within_30_days, [accept(in_march)]))
    close_after(team, id)
    expect ask(team, id, within_30_days, [accept(in_march), reject(in_may)]) is none
    close_after(team, id, by_dev: "bb", by_tess: "ab")
    expect team.ann.statuses(id) == [:too_few_answers, :misread]
  })
}

test "the editor says that a new case is needed, for as long as there's none" with test_tabs {
  play(() => {
    team = gather()
    id = team.ann.post(rule_asking(within_30_days, [accept(in_march), reject(in_may)]))
    close_after(team, id)
    tab = team.ann.open_tab("/rules/{id}/reword")
    expect tab.is_visible(no_new_case)
    tab.click("Add a case")
    expect tab.is_visible(no_new_case)
    tab.type("Situation in case 3", in_july)
    expect not tab.is_visible(no_new_case) and tab.count(css(".repeated")) == 2
    tab.click("Remove case 3")
    tab.click("Open round 2")
    expect tab.is_visible(no_new_case) and team.ann.statuses(id) == [:too_few_answers]

    tab.type("Situation in case 1", in_july)
    tab.click("Open round 2")
    expect tab.texts(css(".situation")) == [in_july, in_may]
  })
}

test "the warning about a repeated case stays if she only adds a space to it" with test_tabs {
  play(() => {
    team = gather()
    id = team.ann.post(sample_rule())
    team.ann.close(id)
    tab = team.ann.open_tab("/rules/{id}/reword")
    tab.type("Situation in case 1", "A theft is reported on day 30. ")
    expect tab.count(css(".repeated")) == 3
  })
}

const situations: List<Situation> = ["It's from round 1.", `From "round 2".`, "Never asked."]

// Setting the scene takes most of the time, so one scene tries each situation in each row.
test "just the cases that any earlier round asked get a warning" with test_tabs {
  set_time_limit(2m)
  play(() => {
    admin = first_admin()
    var rule = sample_rule()
    rule.proposal.cases[0].situation = situations[0]
    id = admin.post(rule)
    admin.close(id)
    rule.proposal.cases[0].situation = situations[1]
    admin.send(Server.rounds.reword(id, 1, rule.proposal))
    admin.close(id, round: 2)

    tab = admin.open_tab("/rules/{id}/reword")
    tab.click("Add a case")
    var rng = random.new(1)
    for row in 1..=4 {
      for i, situation in situations {
        for changed in [0, 3, 20] {
          changes = List.filled_by(changed, _ => u8(rng.below(256)))
          tab.type("Situation in case {row}", retyped(situation, changes))
          expect tab.count(css("[aria-label='Case {row}'] .repeated")) == Int(i < 2)
        }
      }
    }
  })
}

// ## One meaning for a wording

fn answered_differently(case: Int, round: Int) -> Text {
  "Case {case} was answered differently under this wording in round {round}. Reword the rule if you now mean something else."
}

test "a wording can't come back meaning the opposite of what a reader chose" {
  play(() => {
    team = gather()
    id = team.ann.post(rule_asking(within_30_days, [accept(in_march)]))
    close_after(team, id, by_dev: "a")
    expect ask(team, id, by_day_30, [reject(in_may)]) is none
    close_after(team, id)
    cases: List<ProposedCase> = [accept(in_july), reject(in_march)]
    expect ask(team, id, within_30_days, cases) == answered_differently(2, 1)
    expect ask(team, id, by_day_30, cases) is none
  })
}

test "an understood rule keeps its meaning, whatever order its outcomes come in" {
  play(() => {
    team = gather()
    id = team.ann.post(rule_asking(within_30_days, [accept(in_march)]))
    close_after(team, id, by_dev: "a", by_tess: "a")
    expect ask(team, id, within_30_days, [reject(in_march)]) == answered_differently(1, 1)
    expect team.ann.statuses(id) == [:understood]
    swapped: List<Outcome> = ["Reject it", "Accept it"]
    expect ask(team, id, within_30_days, [case(in_march, swapped, 0), reject(in_may)])
      == answered_differently(1, 1)
    expect ask(team, id, within_30_days, [case(in_march, swapped, 1), reject(in_may)]) is none
  })
}

test "the refusal names the first such case, and the earliest round for that case" {
  play(() => {
    team = gather()
    id = team.ann.post(rule_asking(within_30_days, [accept(in_march), reject(in_may)]))
    close_after(team, id, by_dev: "a-")
    for other in [in_july, "Lost at sea."] {
      expect ask(team, id, within_30_days, [reject(in_may), accept(other)]) is none
      close_after(team, id, by_tess: "b-")
    }

    // Nobody answered the July case.
    expect ask(team, id, within_30_days, [reject(in_july), accept(in_may), reject(in_march)])
      == answered_differently(2, 2)
  })
}

test "an analyst may intend something else if what was chosen is no longer offered" {
  play(() => {
    team = gather()
    id = team.ann.post(rule_asking(within_30_days, [accept(in_march)]))
    close_after(team, id, by_dev: "a")
    expect ask(team, id, within_30_days, [
      case(in_march, ["Pay half", "Reject it"], 1),
      reject(in_may),
    ]) is none
  })
}

// ## Several faults at once

test "a misread wording is the first thing that the analyst is told of" {
  play(() => {
    team = gather()
    id = team.ann.post(rule_asking(within_30_days, [accept(in_march)]))
    close_after(team, id, by_dev: "a", by_tess: "b")
    expect ask(team, id, within_30_days, [reject(in_march)])
      == "This wording was misread in round 1. Reword it before you ask again."
  })
}

test "a contradiction is told after a badly filled-in case, and before an earlier answer" {
  play(() => {
    team = gather()
    id = team.ann.post(rule_asking(within_30_days, [accept(in_march)]))
    close_after(team, id, by_dev: "a", by_tess: "a")
    var cases: List<ProposedCase> = [
      reject(in_march),
      accept(in_may),
      reject(in_may),
      accept(in_march),
    ]
    expect ask(team, id, within_30_days, cases)
      == "Cases 1 and 4 have the same situation, but intend different outcomes."
    cases[2] = case(in_may, ["Accept it", "Reject it", "Accept it"], 1)
    expect ask(team, id, within_30_days, cases) == "Case 3 has the same outcome twice."
    expect team.ann.statuses(id) == [:understood]
  })
}

test "an analyst who mends one thing at a time is told of each of the rest in turn" {
  play(() => {
    team = gather()
    (wording, day_30) = ("Report a loss within 30 days.", "It's day 30.")
    id = team.ann.post(rule_asking(wording, [accept(day_30), reject("It's day 31.")]))
    close_after(team, id, by_dev: "a-")
    team.admin.set_disabled(team.dan, true)
    var next = Proposal {
      wording,
      cases: [reject(day_30), accept(day_30)],
      readers: [team.dev.id, team.dan.id],
      due: time.Date.of(2027, 2, 28),
    }

    expect propose(team, id, next)
      == "Cases 1 and 2 have the same situation, but intend different outcomes."
    next.cases.truncate(1)
    expect propose(team, id, next) == answered_differently(1, 1)
    next.cases[0] = accept(day_30)
    expect propose(team, id, next) == no_new_case
    next.cases.push(reject("It's day 32."))
    expect propose(team, id, next) == "Only a developer or a tester who can sign in can be named."
    next.readers.truncate(1)
    expect propose(team, id, next) == "Name at least one developer and one tester."
    next.readers.push(team.tess.id)
    expect propose(team, id, next) == "The due date has passed."
    next.due = none
    expect propose(team, id, next) is none
  })
}

// ## Curled quotation marks

const curled: Wording = "The insured’s claim must be reported within 30 days."

test "a misread wording is the same one once its apostrophe is curled" {
  play(() => {
    team = gather()
    id = team.ann.post(rule_asking(within_30_days, [accept(in_march)]))
    close_after(team, id, by_dev: "b")
    expect ask(team, id, curled, [reject(in_may)])
      == "This wording was misread in round 1. Reword it before you ask again."
  })
}

test "curling makes neither a new case nor another outcome" {
  play(() => {
    team = gather()
    id = team.ann.post(rule_asking(within_30_days, [
      case(`It's marked "late".`, ["Don't pay", "Pay"], 0),
    ]))
    close_after(team, id, by_dev: "a")
    again = case("It’s marked “late”.", ["Don’t pay", "Pay"], 0)
    expect ask(team, id, by_day_30, [copy again]) == no_new_case
    expect ask(team, id, curled, [ProposedCase { ..again, intended: 1 }, reject(in_may)])
      == answered_differently(1, 1)
    expect ask(team, id, curled, [again, reject(in_may)]) is none
  })
}

test "a curled apostrophe isn't shown as a change of wording" with test_tabs {
  play(() => {
    team = gather()
    id = team.ann.post(rule_asking(within_30_days, [accept(in_march)]))
    close_after(team, id)
    tab = team.ann.open_tab("/rules/{id}/reword")
    tab.type("Wording", "The insured’s claim must be reported within 31 days.")
    expect tab.texts(css(".changes ins")) == ["31"]
    tab.type("Wording", curled)
    expect not tab.is_visible("Changes since round 1")
    tab.type("Situation in case 1", in_may)
    tab.click("Open round 2")
    expect tab.texts(css(".wording")) == [curled]
    expect not tab.is_visible("What changed since round 1")
  })
}

// ## The readers that it starts with

test "a later round starts with the last one's named readers who can still be named"
    with test_tabs {
  play(() => {
    team = gather()
    id = team.ann.post(rule_for([team.dev, team.dan, team.tess]))
    team.tom.answer(id, "a-")
    team.ann.close(id)
    tab = team.ann.open_tab("/rules/{id}/reword")
    expect tab.texts(css(".chip")) == ["Dan (developer) ×", "Dev (developer) ×", "Tess (tester) ×"]

    team.admin.set_role(team.dan, :analyst)
    tab.reload()
    expect tab.texts(css(".chip")) == ["Dev (developer) ×", "Tess (tester) ×"]
    tab.type("Situation in case 1", "A flood is reported on day 32.")
    tab.click("Open round 2")
    expect reader_rows(tab, "named") == ["Dev Developer", "0 of 2", "Tess Tester", "0 of 2"]
  })
}

test "a later round doesn't start with a reader who was excused" with test_tabs {
  play(() => {
    team = gather()
    id = team.ann.post(rule_for([team.dev, team.dan, team.tess]))
    team.ann.excuse(id, team.dan)
    team.ann.close(id)
    expect team.ann.open_tab("/rules/{id}/reword").texts(css(".chip"))
      == ["Dev (developer) ×", "Tess (tester) ×"]
  })
}
