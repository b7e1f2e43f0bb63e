// What a rule's earlier rounds let its analyst ask next.
import test_tabs { css }
import server/scenarios { TestClient }
import ../share/questions { Heading, Outcome, Situation, Wording }
import ../share/reading { Status }
import ./helpers { answer, case, invited }
import ./main { play }
import ./proposals { NewRule, Proposal, ProposedCase }
import ./rounds
import ./rule_page

with scenarios

const within_30_days: Wording = "The insured's claim must be reported within 30 days."
const by_day_30: Wording = "The insured's claim must be reported by the 30th day after the loss."

const march: Situation = "Lost on 1 March, reported on 31 March."
const may: Situation = "Lost on 1 May, reported on 2 June."
const july: Situation = "Lost on 1 July, reported on 9 July."

const no_new_case =
  "Readers have seen the answer to every case. Add a new case, or change the details of one."

fn accept(situation: Situation) -> ProposedCase { case(situation, ["Accept it", "Reject it"], 0) }
fn reject(situation: Situation) -> ProposedCase { case(situation, ["Accept it", "Reject it"], 1) }

// Ann's rule, and its two readers.
data Team { ann: TestClient, dev: TestClient, tess: TestClient, id: Text }

fn post(wording: Wording, cases: List<ProposedCase>) -> Team {
  (ann, _) = invited("ann", :analyst)
  rule = NewRule { heading: Heading { title: "Notice" }, proposal: Proposal { wording, cases } }
  id = ann.send(Server.rounds.post(rule))
  Team { ann, dev: invited("dev", :developer).0, tess: invited("tess").0, id }
}

fn Team.statuses(self) -> List<Status> { @ann.send(Server.rule_page.show(@id, none)).statuses }

// Closes the open round, once the readers have answered it like this.
fn Team.close(self, by_dev: Str = "", by_tess: Str = "") {
  round = @statuses().size
  answer(@dev, @id, by_dev, round: round)
  answer(@tess, @id, by_tess, round: round)
  @ann.send(Server.rounds.close(@id, round))
}

// Returns why the next round was refused, or none if it opened.
fn Team.ask(self, wording: Wording, cases: List<ProposedCase>) -> Text? {
  rewording = Server.rounds.reword(@id, @statuses().size, Proposal { wording, cases })
  @ann.send(rewording) catch e { return e.message }
  none
}

// ## A new case

test "a rule can't pass on cases whose answers have all been shown" {
  play(() => {
    team = post(within_30_days, [accept(march)])
    team.close(by_dev: "b")
    expect team.ask(by_day_30, [accept(march)]) == no_new_case
    expect team.ask(by_day_30, [accept("LOST ON 1 MARCH,  REPORTED ON 31 MARCH.")]) == no_new_case
    expect team.statuses() == [:misread]
    expect team.ask(by_day_30, [accept(march), reject(may)]) is none
    team.close(by_dev: "ab", by_tess: "ab")
    expect team.statuses() == [:misread, :understood]
  })
}

test "a case isn't new if any round asked it, even one that nobody answered" {
  play(() => {
    team = post(within_30_days, [accept(march)])
    team.close()
    expect team.ask(within_30_days, [reject(may)]) is none
    team.close()
    expect team.ask(within_30_days, [reject(may), accept(march)]) == no_new_case
    expect team.ask(within_30_days, [reject(march), accept(july)]) is none
  })
}

test "a repeated case still counts beside a new one" {
  play(() => {
    team = post(within_30_days, [accept(march)])
    team.close()
    expect team.ask(within_30_days, [accept(march), reject(may)]) is none
    team.close(by_dev: "bb", by_tess: "ab")
    expect team.statuses() == [:too_few_answers, :misread]
  })
}

test "the editor says that a new case is needed, for as long as there's none" with test_tabs {
  play(() => {
    team = post(within_30_days, [accept(march), reject(may)])
    team.close()
    tab = team.ann.open_tab("/rules/{team.id}/reword")
    expect tab.is_visible(no_new_case)
    tab.click("Add a case")
    expect tab.is_visible(no_new_case)
    tab.type("Situation in case 3", july)
    expect not tab.is_visible(no_new_case) and tab.count(css(".repeated")) == 2
    tab.click("Remove case 3")
    tab.click("Open round 2")
    expect tab.is_visible(no_new_case) and team.statuses() == [:too_few_answers]

    tab.type("Situation in case 1", july)
    tab.click("Open round 2")
    expect tab.texts(css(".situation")) == [july, may]
  })
}

// ## One meaning for a wording

fn answered_differently(case: Int, round: Int) -> Text {
  "Case {case} was answered differently under this wording in round {round}. Reword the rule if you now mean something else."
}

test "a wording can't come back meaning the opposite of what a reader chose" {
  play(() => {
    team = post(within_30_days, [accept(march)])
    team.close(by_dev: "a")
    expect team.ask(by_day_30, [reject(may)]) is none
    team.close()
    cases: List<ProposedCase> = [accept(july), reject(march)]
    expect team.ask(within_30_days, cases) == answered_differently(2, 1)
    expect team.ask(by_day_30, cases) is none
  })
}

test "an understood rule keeps its meaning, whatever order its outcomes come in" {
  play(() => {
    team = post(within_30_days, [accept(march)])
    team.close(by_dev: "a", by_tess: "a")
    expect team.ask(within_30_days, [reject(march)]) == answered_differently(1, 1)
    expect team.statuses() == [:understood]
    swapped: List<Outcome> = ["Reject it", "Accept it"]
    expect team.ask(within_30_days, [case(march, swapped, 0), reject(may)])
      == answered_differently(1, 1)
    expect team.ask(within_30_days, [case(march, swapped, 1), reject(may)]) is none
  })
}

test "the refusal names the first such case, and the earliest round for that case" {
  play(() => {
    team = post(within_30_days, [accept(march), reject(may)])
    team.close(by_dev: "a-")
    for other in [july, "Lost at sea."] {
      expect team.ask(within_30_days, [reject(may), accept(other)]) is none
      team.close(by_tess: "b-")
    }

    // Nobody answered the July case.
    expect team.ask(within_30_days, [reject(july), accept(may), reject(march)])
      == answered_differently(2, 2)
  })
}

test "an analyst may intend something else if what was chosen is no longer offered" {
  play(() => {
    team = post(within_30_days, [accept(march)])
    team.close(by_dev: "a")
    expect team.ask(within_30_days, [case(march, ["Pay half", "Reject it"], 1), reject(may)])
      is none
  })
}

test "a misread wording is the first thing that the analyst is told of" {
  play(() => {
    team = post(within_30_days, [accept(march)])
    team.close(by_dev: "a", by_tess: "b")
    expect team.ask(within_30_days, [reject(march)])
      == "This wording was misread in round 1. Reword it before you ask again."
  })
}

test "a contradiction is told after a badly filled-in case, and before an earlier answer" {
  play(() => {
    team = post(within_30_days, [accept(march)])
    team.close(by_dev: "a", by_tess: "a")
    var cases: List<ProposedCase> = [reject(march), accept(may), reject(may), accept(march)]
    expect team.ask(within_30_days, cases)
      == "Cases 1 and 4 have the same situation, but intend different outcomes."
    cases[2] = case(may, ["Accept it", "Reject it", "Accept it"], 1)
    expect team.ask(within_30_days, cases) == "Case 3 has the same outcome twice."
    expect team.statuses() == [:understood]
  })
}

// ## Curled quotation marks

const curled: Wording = "The insured’s claim must be reported within 30 days."

test "a misread wording is the same one once its apostrophe is curled" {
  play(() => {
    team = post(within_30_days, [accept(march)])
    team.close(by_dev: "b")
    expect team.ask(curled, [reject(may)])
      == "This wording was misread in round 1. Reword it before you ask again."
  })
}

test "a case can't offer one outcome with a straight apostrophe and a curled one" {
  play(() => {
    expect post(within_30_days, [case(march, ["Don't pay", "Don’t pay"], 0)]) fails e
      and e.message == "Case 1 has the same outcome twice."
  })
}

test "curling makes neither a new case nor another outcome" {
  play(() => {
    team = post(within_30_days, [case(`It's marked "late".`, ["Don't pay", "Pay"], 0)])
    team.close(by_dev: "a")
    again = case("It’s marked “late”.", ["Don’t pay", "Pay"], 0)
    expect team.ask(by_day_30, [copy again]) == no_new_case
    expect team.ask(curled, [ProposedCase { ..again, intended: 1 }, reject(may)])
      == answered_differently(1, 1)
    expect team.ask(curled, [again, reject(may)]) is none
  })
}

test "a curled apostrophe isn't shown as a change of wording" with test_tabs {
  play(() => {
    team = post(within_30_days, [accept(march)])
    team.close()
    tab = team.ann.open_tab("/rules/{team.id}/reword")
    tab.type("Wording", "The insured’s claim must be reported within 31 days.")
    expect tab.texts(css(".changes ins")) == ["31"]
    tab.type("Wording", curled)
    expect not tab.is_visible("Changes since round 1")
    tab.type("Situation in case 1", may)
    tab.click("Open round 2")
    expect tab.texts(css(".wording")) == [curled]
    expect not tab.is_visible("What changed since round 1")
  })
}
