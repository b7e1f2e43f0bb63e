// Rounds that ask about one situation more than once.
import test_tabs { css }
import server/scenarios { checkpoint }
import ../share/questions { Outcome }
import ./helpers { Team, case, gather, mail_counts, retyped, rule_for, sample_rule }
import ./main { play }
import ./proposals { Proposal, ProposedCase }

fn contradiction(first: Int, second: Int) -> Text {
  "Cases {first} and {second} have the same situation, but intend different outcomes."
}

// Returns why the rule was refused, or none if it was posted.
fn refusal(team: Team, cases: List<ProposedCase>) -> Text? {
  var rule = rule_for([])
  rule.proposal.cases = cases
  _ = team.ann.post(rule) catch e { return e.message }
  none
}

fn day_30(outcomes: List<Outcome>, intended: Int) -> ProposedCase {
  case("It's day 30.", outcomes, intended)
}

test "two cases contradict each other if either offers what the other intends" with scenarios {
  play(() => {
    (team, accept) = (gather(), day_30(["Accept", "Reject"], 0))
    reject = day_30(["Reject", "Refer"], 0)
    expect refusal(team, [copy accept, copy reject]) == contradiction(1, 2)
    expect refusal(team, [reject, copy accept]) == contradiction(1, 2)
    expect refusal(team, [copy accept, day_30(["Reject", "Refer"], 1)]) is none
    expect refusal(team, [accept, day_30(["Charge the excess", "Waive the excess"], 0)]) is none
  })
}

test "a round that contradicts itself stays in the editor until it's mended"
    with scenarios, test_tabs {
  play(() => {
    team = gather()
    (tab, since) = (team.ann.open_tab("/new"), checkpoint())
    tab.type("Title", "Late notice")
    tab.type("Wording", "Report a loss within 30 days.")
    tab.type("Outcome 1A", "Accept")
    tab.type("Outcome 1B", "Reject")
    for i, situation in ["It's day 30.", "It's day 31.", "IT’S  DAY 30."] {
      if i > 0 { tab.click("Add a case") }
      tab.type("Situation in case {i + 1}", situation)
    }

    tab.type("Outcome 3A", "reject")
    tab.type("Outcome 3B", "accept")
    for intended in ["1A", "2B", "3A"] { tab.click("Intend {intended}") }
    for name in ["Dev (developer)", "Tess (tester)"] {
      tab.type("Readers", name)
      tab.click(css("[role=option]"))
    }

    tab.click("Open round 1")
    expect tab.is_visible(contradiction(1, 3))
    expect team.ann.overview().rules.is_empty()
    expect mail_counts(since) == [0, 0, 0, 0]
    expect tab.value("Situation in case 3") == "IT’S  DAY 30." and tab.is_checked("Intend 3A")

    tab.click("Intend 3B")
    tab.click("Open round 1")
    expect tab.texts(css(".intended .letter + span")) == ["Accept", "Reject", "accept"]
    expect mail_counts(since) == [1, 0, 1, 0]
  })
}

// ## Drawn rounds

// There are few situations and outcomes, so that they often meet. A case offers what it intends,
// and the outcome that follows that, in either order.
type Pick = Int where 0 <= it < 4
data Drawn { is_day_30: Bool, intended: Pick, is_swapped: Bool, changes: List<u8> }
type DrawnCases = List<Drawn> where 1 <= it.size <= 12

const outcome_texts: List<Text> = ["Accept it", "Don't pay", "Refer to André", "Waive it"]

fn Drawn.offered(self) -> List<Int> {
  both: List<Int> = [@intended, (@intended + 1) % 4]
  if @is_swapped { both.reversed() } else { both }
}

fn Drawn.written(self) -> ProposedCase {
  situation = if @is_day_30 { "It's day 30." } else { "It's day 31." }
  outcomes: List<Outcome> = @offered().map(pick => retyped(outcome_texts[pick], @changes))
  case(retyped(situation, @changes), outcomes, Int(@is_swapped))
}

test "the lowest pair that contradicts is found, however it's typed" (drawn: DrawnCases) {
  var pairs = List<(Int, Int)>()
  for i, one in drawn {
    for j, other in drawn {
      if one.is_day_30 == other.is_day_30
          and one.offered().has(other.intended)
          and one.intended != other.intended {
        pairs.push((min(i, j), max(i, j)))
      }
    }
  }

  (cases, intents) =
    Proposal { ..sample_rule().proposal, cases: drawn.map(it => it.written()) }.split()
  expect first(cases, intents) == pairs.min()
}
