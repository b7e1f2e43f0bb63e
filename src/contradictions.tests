// Rounds that ask about one situation more than once.
import test_tabs { css }
import server/scenarios { checkpoint }
import ../share/questions { Outcome }
import ./later_rounds { case }
import ./main { play }
import ./proposals { ProposedCase }
import ./round_mail { mail_counts }
import ./rounds
import ./rulebook
import ./team { Team, gather, rule_for }

fn contradict(first: Int, second: Int) -> Text {
  "Cases {first} and {second} have the same situation, but intend different outcomes."
}

// Returns why the rule was refused, or none if it was posted.
fn refusal(team: Team, cases: List<ProposedCase>) -> Text? {
  var rule = rule_for([])
  rule.proposal.cases = cases
  _ = team.ann.client.send(Server.rounds.post(rule)) catch e { return e.message }
  none
}

fn day_30(outcomes: List<Outcome>, intended: Int) -> ProposedCase {
  case("It's day 30.", outcomes, intended)
}

test "two cases contradict each other if either offers what the other intends" with scenarios {
  play(() => {
    (team, accept) = (gather(), day_30(["Accept", "Reject"], 0))
    reject = day_30(["Reject", "Refer"], 0)
    expect refusal(team, [copy accept, copy reject]) == contradict(1, 2)
    expect refusal(team, [reject, copy accept]) == contradict(1, 2)
    expect refusal(team, [copy accept, day_30(["Reject", "Refer"], 1)]) is none
    expect refusal(team, [accept, day_30(["Charge the excess", "Waive the excess"], 0)]) is none
  })
}

test "a round that contradicts itself stays in the editor until it's mended"
    with scenarios, test_tabs {
  play(() => {
    team = gather()
    (tab, since) = (team.ann.client.open_tab("/new"), checkpoint())
    tab.type("Title", "Late notice")
    tab.type("Wording", "Report a loss within 30 days.")
    tab.type("Outcome 1A", "Accept")
    tab.type("Outcome 1B", "Reject")
    for i, situation in ["It's day 30.", "It's day 31.", "IT’S  DAY 30."] {
      if i > 0 { tab.click("Add a case") }
      tab.type("Situation in case {i + 1}", situation)
    }

    tab.type("Outcome 3A", "reject")
    tab.type("Outcome 3B", "accept")
    for intended in ["1A", "2B", "3A"] { tab.click("Intend {intended}") }
    for name in ["Dev (developer)", "Tess (tester)"] {
      tab.type("Readers", name)
      tab.click(css("[role=option]"))
    }

    tab.click("Open round 1")
    expect tab.is_visible(contradict(1, 3))
    expect team.ann.client.send(Server.rulebook.overview()).rules.is_empty()
    expect mail_counts(since) == [0, 0, 0, 0]
    expect tab.value("Situation in case 3") == "IT’S  DAY 30." and tab.is_checked("Intend 3A")

    tab.click("Intend 3B")
    tab.click("Open round 1")
    expect tab.texts(css(".intended .letter + span")) == ["Accept", "Reject", "accept"]
    expect mail_counts(since) == [1, 0, 1, 0]
  })
}
