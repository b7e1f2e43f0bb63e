// What a rule's earlier rounds let its analyst ask next.
import test_tabs { css }
import server/scenarios
import ../share/questions { Outcome, Situation, Wording }
import ./helpers { Team, case, gather, rule_asking }
import ./main { play }
import ./proposals { Proposal, ProposedCase }
import ./rounds

with scenarios

const within_30_days: Wording = "The insured's claim must be reported within 30 days."
const by_day_30: Wording = "The insured's claim must be reported by the 30th day after the loss."

const in_march: Situation = "Lost on 1 March, reported on 31 March."
const in_may: Situation = "Lost on 1 May, reported on 2 June."
const in_july: Situation = "Lost on 1 July, reported on 9 July."

const no_new_case =
  "Readers have seen the answer to every case. Add a new case, or change the details of one."

fn accept(situation: Situation) -> ProposedCase { case(situation, ["Accept it", "Reject it"], 0) }
fn reject(situation: Situation) -> ProposedCase { case(situation, ["Accept it", "Reject it"], 1) }

// Ann closes the open round, once Dev and Tess have answered it like this.
fn close_after(team: Team, id: Str, by_dev: Str = "", by_tess: Str = "") {
  round = team.ann.statuses(id).size
  team.dev.answer(id, by_dev, round: round)
  team.tess.answer(id, by_tess, round: round)
  team.ann.close(id, round: round)
}

// Returns why Ann's next round was refused, or none if it opened.
fn ask(team: Team, id: Str, wording: Wording, cases: List<ProposedCase>) -> Text? {
  rewording = Server.rounds.reword(id, team.ann.statuses(id).size, Proposal { wording, cases })
  team.ann.send(rewording) catch e { return e.message }
  none
}

// ## A new case

test "a rule can't pass on cases whose answers have all been shown" {
  play(() => {
    team = gather()
    id = team.ann.post(rule_asking(within_30_days, [accept(in_march)]))
    close_after(team, id, by_dev: "b")
    expect ask(team, id, by_day_30, [accept(in_march)]) == no_new_case
    expect ask(team, id, by_day_30, [accept("LOST ON 1 MARCH,  REPORTED ON 31 MARCH.")])
      == no_new_case
    expect team.ann.statuses(id) == [:misread]
    expect ask(team, id, by_day_30, [accept(in_march), reject(in_may)]) is none
    close_after(team, id, by_dev: "ab", by_tess: "ab")
    expect team.ann.statuses(id) == [:misread, :understood]
  })
}

test "a case isn't new if any round asked it, even one that nobody answered" {
  play(() => {
    team = gather()
    id = team.ann.post(rule_asking(within_30_days, [accept(in_march)]))
    close_after(team, id)
    expect ask(team, id, within_30_days, [reject(in_may)]) is none
    close_after(team, id)
    expect ask(team, id, within_30_days, [reject(in_may), accept(in_march)]) == no_new_case
    expect ask(team, id, within_30_days, [reject(in_march), accept(in_july)]) is none
  })
}

test "a repeated case still counts beside a new one" {
  play(() => {
    team = gather()
    id = team.ann.post(rule_asking(within_30_days, [accept(in_march)]))
    close_after(team, id)
    expect ask(team, id, within_30_days, [accept(in_march), reject(in_may)]) is none
    close_after(team, id, by_dev: "bb", by_tess: "ab")
    expect team.ann.statuses(id) == [:too_few_answers, :misread]
  })
}

test "the editor says that a new case is needed, for as long as there's none" with test_tabs {
  play(() => {
    team = gather()
    id = team.ann.post(rule_asking(within_30_days, [accept(in_march), reject(in_may)]))
    close_after(team, id)
    tab = team.ann.open_tab("/rules/{id}/reword")
    expect tab.is_visible(no_new_case)
    tab.click("Add a case")
    expect tab.is_visible(no_new_case)
    tab.type("Situation in case 3", in_july)
    expect not tab.is_visible(no_new_case) and tab.count(css(".repeated")) == 2
    tab.click("Remove case 3")
    tab.click("Open round 2")
    expect tab.is_visible(no_new_case) and team.ann.statuses(id) == [:too_few_answers]

    tab.type("Situation in case 1", in_july)
    tab.click("Open round 2")
    expect tab.texts(css(".situation")) == [in_july, in_may]
  })
}

// ## One meaning for a wording

fn answered_differently(case: Int, round: Int) -> Text {
  "Case {case} was answered differently under this wording in round {round}. Reword the rule if you now mean something else."
}

test "a wording can't come back meaning the opposite of what a reader chose" {
  play(() => {
    team = gather()
    id = team.ann.post(rule_asking(within_30_days, [accept(in_march)]))
    close_after(team, id, by_dev: "a")
    expect ask(team, id, by_day_30, [reject(in_may)]) is none
    close_after(team, id)
    cases: List<ProposedCase> = [accept(in_july), reject(in_march)]
    expect ask(team, id, within_30_days, cases) == answered_differently(2, 1)
    expect ask(team, id, by_day_30, cases) is none
  })
}

test "an understood rule keeps its meaning, whatever order its outcomes come in" {
  play(() => {
    team = gather()
    id = team.ann.post(rule_asking(within_30_days, [accept(in_march)]))
    close_after(team, id, by_dev: "a", by_tess: "a")
    expect ask(team, id, within_30_days, [reject(in_march)]) == answered_differently(1, 1)
    expect team.ann.statuses(id) == [:understood]
    swapped: List<Outcome> = ["Reject it", "Accept it"]
    expect ask(team, id, within_30_days, [case(in_march, swapped, 0), reject(in_may)])
      == answered_differently(1, 1)
    expect ask(team, id, within_30_days, [case(in_march, swapped, 1), reject(in_may)]) is none
  })
}

test "the refusal names the first such case, and the earliest round for that case" {
  play(() => {
    team = gather()
    id = team.ann.post(rule_asking(within_30_days, [accept(in_march), reject(in_may)]))
    close_after(team, id, by_dev: "a-")
    for other in [in_july, "Lost at sea."] {
      expect ask(team, id, within_30_days, [reject(in_may), accept(other)]) is none
      close_after(team, id, by_tess: "b-")
    }

    // Nobody answered the July case.
    expect ask(team, id, within_30_days, [reject(in_july), accept(in_may), reject(in_march)])
      == answered_differently(2, 2)
  })
}

test "an analyst may intend something else if what was chosen is no longer offered" {
  play(() => {
    team = gather()
    id = team.ann.post(rule_asking(within_30_days, [accept(in_march)]))
    close_after(team, id, by_dev: "a")
    expect ask(team, id, within_30_days, [
      case(in_march, ["Pay half", "Reject it"], 1),
      reject(in_may),
    ]) is none
  })
}

test "a misread wording is the first thing that the analyst is told of" {
  play(() => {
    team = gather()
    id = team.ann.post(rule_asking(within_30_days, [accept(in_march)]))
    close_after(team, id, by_dev: "a", by_tess: "b")
    expect ask(team, id, within_30_days, [reject(in_march)])
      == "This wording was misread in round 1. Reword it before you ask again."
  })
}

test "a contradiction is told after a badly filled-in case, and before an earlier answer" {
  play(() => {
    team = gather()
    id = team.ann.post(rule_asking(within_30_days, [accept(in_march)]))
    close_after(team, id, by_dev: "a", by_tess: "a")
    var cases: List<ProposedCase> = [
      reject(in_march),
      accept(in_may),
      reject(in_may),
      accept(in_march),
    ]
    expect ask(team, id, within_30_days, cases)
      == "Cases 1 and 4 have the same situation, but intend different outcomes."
    cases[2] = case(in_may, ["Accept it", "Reject it", "Accept it"], 1)
    expect ask(team, id, within_30_days, cases) == "Case 3 has the same outcome twice."
    expect team.ann.statuses(id) == [:understood]
  })
}

// ## Curled quotation marks

const curled: Wording = "The insured’s claim must be reported within 30 days."

test "a misread wording is the same one once its apostrophe is curled" {
  play(() => {
    team = gather()
    id = team.ann.post(rule_asking(within_30_days, [accept(in_march)]))
    close_after(team, id, by_dev: "b")
    expect ask(team, id, curled, [reject(in_may)])
      == "This wording was misread in round 1. Reword it before you ask again."
  })
}

test "a case can't offer one outcome with a straight apostrophe and a curled one" {
  play(() => {
    expect gather().ann
        .post(rule_asking(within_30_days, [case(in_march, ["Don't pay", "Don’t pay"], 0)])) fails e
      and e.message == "Case 1 has the same outcome twice."
  })
}

test "curling makes neither a new case nor another outcome" {
  play(() => {
    team = gather()
    id = team.ann.post(rule_asking(within_30_days, [
      case(`It's marked "late".`, ["Don't pay", "Pay"], 0),
    ]))
    close_after(team, id, by_dev: "a")
    again = case("It’s marked “late”.", ["Don’t pay", "Pay"], 0)
    expect ask(team, id, by_day_30, [copy again]) == no_new_case
    expect ask(team, id, curled, [ProposedCase { ..again, intended: 1 }, reject(in_may)])
      == answered_differently(1, 1)
    expect ask(team, id, curled, [again, reject(in_may)]) is none
  })
}

test "a curled apostrophe isn't shown as a change of wording" with test_tabs {
  play(() => {
    team = gather()
    id = team.ann.post(rule_asking(within_30_days, [accept(in_march)]))
    close_after(team, id)
    tab = team.ann.open_tab("/rules/{id}/reword")
    tab.type("Wording", "The insured’s claim must be reported within 31 days.")
    expect tab.texts(css(".changes ins")) == ["31"]
    tab.type("Wording", curled)
    expect not tab.is_visible("Changes since round 1")
    tab.type("Situation in case 1", in_may)
    tab.click("Open round 2")
    expect tab.texts(css(".wording")) == [curled]
    expect not tab.is_visible("What changed since round 1")
  })
}
