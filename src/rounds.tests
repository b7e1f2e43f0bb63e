import test_tabs { css }
import server/scenarios { kill, start, wait }
import ./helpers { Person, gather, sample_rule }
import ./main { play }
import ./proposals { ProposedOutcome }

with scenarios

test "a rule is posted once, even if it's sent again after the server is killed" {
  play(() => {
    team = gather()
    same_call = Person { ..team.ann, client: team.ann.client.with_header("idempotency-key", "k1") }
    id = same_call.post(sample_rule())
    kill()
    start([])
    expect same_call.post(sample_rule()) == id
    expect team.ann.overview().rules.size == 1
  })
}

test "only the analyst is sent her intended outcomes, which go by position and not by id" {
  play(() => {
    team = gather()
    var rule = sample_rule()
    rule.proposal.cases[0].outcomes.reverse()
    id = team.ann.post(rule)
    expect team.ann.page(id).stage is :watching(some(intents))
      and intents.map(it => it.outcome) == [1, 1, 2]
    expect team.admin.page(id).stage is :watching(none)
  })
}

test "a developer or a tester can't post a rule" {
  play(() => {
    team = gather()
    reader = each(team.dev, team.tess)
    expect reader.post(sample_rule()) fails e and e.message == "Only an analyst can post a rule."
  })
}

test "a round that can't be answered is refused with the reason, and nothing is saved" {
  play(() => {
    team = gather()
    expect refusal(team.ann, it => it.cases.clear()) == "A round needs from 1 to 12 cases."
    expect refusal(team.ann, it => { it.cases = List.filled(13, it.cases[0]) })
      == "A round needs from 1 to 12 cases."
    expect refusal(team.ann, it => it.cases[0].outcomes.truncate(1))
      == "Case 1 needs from 2 to 6 outcomes."
    expect refusal(team.ann, it => it.cases[1].outcomes.push(ProposedOutcome {
      id: 9,
      text: " accept",
    })) == "Case 2 has the same outcome twice."

    for gap in ["  ", "\u{a0}"] {
      expect refusal(team.ann, it => {
        (it.cases[1].outcomes[0].text, it.cases[1].outcomes[1].text) = ("Pay half", "Pay{gap}half")
      }) == "Case 2 has the same outcome twice."
    }

    for intended in [none, some(7)] {
      expect refusal(team.ann, it => { it.cases[2].intended = intended })
        == "Choose the outcome that you intend in case 3."
    }

    expect team.ann.overview().rules.is_empty()
  })
}

test "a case can't offer two choices that a reader couldn't tell apart" {
  play(() => {
    team = gather()
    expect refusal(team.ann, it => { it.cases[0].outcomes[1].text = "The wording doesn’t say." })
      == "Every case already offers “The wording doesn't say”, so take it out of case 1."
    expect refusal(team.ann, it => { it.cases[0].outcomes[1].text = "Ac\u{ad}cept" })
      == "Case 1 has the same outcome twice."
  })
}

test "the largest round that the form allows can be posted, answered and closed" {
  play(() => {
    team = gather()
    var rule = sample_rule()
    edit case = rule.proposal.cases[0]
    (case.situation, case.reason) = ("🚗".repeat(1_000), "🚗".repeat(500))
    case.outcomes = List.filled_by(6, id => ProposedOutcome { id, text: "{id}{"🚗".repeat(199)}" })
    rule.proposal = Proposal { wording: "🚗".repeat(3_000), cases: List.filled(12, case) }
    id = team.ann.post(rule)
    team.dev.answer(id, "aaaaaaaaaaaa")
    team.tess.answer(id, "aaaaaaaaaaaf")
    team.ann.close(id)
    expect team.ann.page(id).statuses == [:misread]
  })
}

fn refusal(analyst: Person, spoil: fn(edit Proposal)) -> Text {
  var rule = sample_rule()
  spoil(edit rule.proposal)
  _ = analyst.post(rule) catch e { return e.message }
  "It was posted."
}

// ## Through the page

test "an analyst writes a rule, is told what she left out, and opens its round" with test_tabs {
  play(() => {
    tab = gather().ann.open_tab("/")
    tab.click("Post a rule")
    tab.type("Title", "Excess")
    tab.type("Wording", "We pay what's over 100.")
    tab.type("Situation in case 1", "A claim for 100.")
    tab.type("Outcome 1A", "Pay")
    tab.type("Outcome 1B", "Refuse")
    tab.click("Intend 1B")
    tab.click("Add a case")
    expect tab.value("Outcome 2B") == "Refuse"
    tab.type("Situation in case 2", "A claim for 101.")
    tab.click("Add an outcome to case 2")
    tab.type("Outcome 2C", "Pay 1")
    tab.click("Open round 1")
    expect tab.is_visible("Choose the outcome that you intend in case 2.")

    tab.click("Intend 2C")
    tab.click("Remove outcome 2A")
    tab.click("Open round 1")
    expect tab.texts(css(".situation")) == ["A claim for 100.", "A claim for 101."]
    expect tab.texts(css(".intended .letter + span")) == ["Refuse", "Pay 1"]
  })
}

test "a half-written rule is still there after a reload" with test_tabs {
  play(() => {
    tab = gather().ann.open_tab("/new")
    tab.click("Start from an example")
    tab.type("Outcome 3C", "Ask Bo")
    wait(2s)
    tab.reload()
    expect tab.value("Outcome 3C") == "Ask Bo" and tab.is_checked("Intend 3C")
    tab.click("Open round 1")
    expect tab.count(css(".case")) == 3
    tab.visit("/new")
    expect tab.value("Title") == ""
  })
}

test "the example isn't offered once it would replace something" with test_tabs {
  play(() => {
    tab = gather().ann.open_tab("/new")
    expect tab.is_visible("Start from an example")
    field =
      each("Title", "Area", "Wording", "Situation in case 1", "Outcome 1B", "Reason in case 1")
    tab.type(field, "Mine")
    expect not tab.is_visible("Start from an example")
    wait(2s)
    tab.reload()
    expect tab.value(field) == "Mine" and not tab.is_visible("Start from an example")
  })
}

test "an area that's in use is suggested, and one that's too long is refused" with test_tabs {
  play(() => {
    team = gather()
    _ = (team.ann.post(sample_rule()), team.ann.post(sample_rule()))
    tab = team.ann.open_tab("/new")
    tab.click("Start from an example")
    tab.type("Area", "x".repeat(41))
    tab.click("Open round 1")
    expect tab.is_visible("Keep the area to 40 characters.")
    tab.type("Area", "cla")
    expect tab.texts(css("[role=option]")) == ["Claims"]
    tab.click(css("[role=option]"))
    tab.click("Open round 1")
    expect tab.has_text(css("hgroup"), "Claims · Ann")
  })
}

test "a draft is discarded only once the analyst has confirmed that" with test_tabs {
  play(() => {
    tab = gather().ann.open_tab("/new")
    tab.type("Title", "Excess")
    tab.click("Discard")
    tab.click("Cancel")
    expect tab.value("Title") == "Excess"
    tab.click("Discard")
    tab.click("Discard it")
    tab.click("Post a rule")
    expect tab.value("Title") == "" and tab.is_visible("Start from an example")
  })
}

test "a reader isn't offered the form" with test_tabs {
  play(() => {
    tab = gather().dev.open_tab("/")
    expect not tab.is_visible("Post a rule")
    tab.visit("/new")
    expect tab.is_visible("Only an analyst can post a rule.")
  })
}
