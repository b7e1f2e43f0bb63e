// Posting a rule, and what the server refuses in a round as it's filled in.
import server/scenarios { kill, start }
import ./helpers { Person, case, gather, rule_asking, sample_rule }
import ./main { play }
import ./proposals { Proposal, ProposedOutcome }

with scenarios

test "a rule is posted once, even if it's sent again after the server is killed" {
  play(() => {
    team = gather()
    same_call = Person { ..team.ann, client: team.ann.client.with_header("idempotency-key", "k1") }
    id = same_call.post(sample_rule())
    kill()
    start([])
    expect same_call.post(sample_rule()) == id
    expect team.ann.overview().rules.size == 1
  })
}

test "only the analyst is sent her intended outcomes, which go by position and not by id" {
  play(() => {
    team = gather()
    var rule = sample_rule()
    rule.proposal.cases[0].outcomes.reverse()
    id = team.ann.post(rule)
    expect team.ann.page(id).stage is :watching(some(intents))
      and intents.map(it => it.outcome) == [1, 1, 2]
    expect team.admin.page(id).stage is :watching(none)
  })
}

test "a developer or a tester can't post a rule" {
  play(() => {
    team = gather()
    reader = each(team.dev, team.tess)
    expect reader.post(sample_rule()) fails e and e.message == "Only an analyst can post a rule."
  })
}

test "a round that can't be answered is refused with the reason, and nothing is saved" {
  play(() => {
    team = gather()
    expect refusal(team.ann, it => it.cases.clear()) == "A round needs from 1 to 12 cases."
    expect refusal(team.ann, it => { it.cases = List.filled(13, it.cases[0]) })
      == "A round needs from 1 to 12 cases."
    expect refusal(team.ann, it => it.cases[0].outcomes.truncate(1))
      == "Case 1 needs from 2 to 6 outcomes."
    twin = ProposedOutcome { id: 9, text: " accept" }
    expect refusal(team.ann, it => it.cases[1].outcomes.push(twin))
      == "Case 2 has the same outcome twice."

    for gap in ["  ", "\u{a0}"] {
      expect refusal(team.ann, it => {
        (it.cases[1].outcomes[0].text, it.cases[1].outcomes[1].text) = ("Pay half", "Pay{gap}half")
      }) == "Case 2 has the same outcome twice."
    }

    for intended in [none, some(7)] {
      expect refusal(team.ann, it => { it.cases[2].intended = intended })
        == "Choose the outcome that you intend in case 3."
    }

    expect team.ann.overview().rules.is_empty()
  })
}

test "a case can't offer two choices that a reader couldn't tell apart" {
  play(() => {
    team = gather()
    expect refusal(team.ann, it => { it.cases[0].outcomes[1].text = "The wording doesn’t say." })
      == "Every case already offers “The wording doesn't say”, so take it out of case 1."
    expect refusal(team.ann, it => { it.cases[0].outcomes[1].text = "Ac\u{ad}cept" })
      == "Case 1 has the same outcome twice."
  })
}

test "a case can't offer one outcome with a straight apostrophe and a curled one" {
  play(() => {
    rule = rule_asking("Pay it.", [case("It's lost.", ["Don't pay", "Don’t pay"], 0)])
    expect gather().ann.post(rule) fails e and e.message == "Case 1 has the same outcome twice."
  })
}

test "the largest round that the form allows can be posted, answered and closed" {
  play(() => {
    team = gather()
    var rule = sample_rule()
    edit case = rule.proposal.cases[0]
    (case.situation, case.reason) = ("🚗".repeat(1_000), "🚗".repeat(500))
    case.outcomes = List.filled_by(6, id => ProposedOutcome { id, text: "{id}{"🚗".repeat(199)}" })
    rule.proposal = Proposal { wording: "🚗".repeat(3_000), cases: List.filled(12, case) }
    id = team.ann.post(rule)
    team.dev.answer(id, "aaaaaaaaaaaa")
    team.tess.answer(id, "aaaaaaaaaaaf")
    team.ann.close(id)
    expect team.ann.statuses(id) == [:misread]
  })
}

fn refusal(analyst: Person, spoil: fn(edit Proposal)) -> Text {
  var rule = sample_rule()
  spoil(edit rule.proposal)
  _ = analyst.post(rule) catch e { return e.message }
  "It was posted."
}
