import test_tabs { css }
import server/scenarios { kill, start, wait }
import ./helpers { answer, invited, post_sample, sample_rule, signed_in }
import ./main { play }
import ./proposals { ProposedOutcome }
import ./rule_page
import ./rulebook

with scenarios

test "a rule is posted once, even if it's sent again after the server is killed" {
  play(() => {
    (ann, _) = invited("ann", :analyst)
    same_call = ann.with_header("idempotency-key", "k1")
    id = post_sample(same_call)
    kill()
    start([])
    expect post_sample(same_call) == id
    expect ann.send(Server.rulebook.overview()).rules.size == 1
  })
}

test "only the analyst is sent her intended outcomes, which go by position and not by id" {
  play(() => {
    (ann, _) = invited("ann", :analyst)
    var rule = sample_rule()
    rule.proposal.cases[0].outcomes.reverse()
    id = ann.send(Server.rounds.post(rule))
    expect ann.send(Server.rule_page.show(id, none)).stage is :watching(some(intents))
      and intents.map(it => it.outcome) == [1, 1, 2]
    expect signed_in("admin").send(Server.rule_page.show(id, none)).stage is :watching(none)
  })
}

test "a developer or a tester can't post a rule" {
  play(() => {
    (reader, _) = invited("bo", each(:developer, :tester))
    expect post_sample(reader) fails e and e.message == "Only an analyst can post a rule."
  })
}

test "a round that can't be answered is refused with the reason, and nothing is saved" {
  play(() => {
    (ann, _) = invited("ann", :analyst)
    expect refusal(ann, it => it.cases.clear()) == "A round needs from 1 to 12 cases."
    expect refusal(ann, it => { it.cases = List.filled(13, it.cases[0]) })
      == "A round needs from 1 to 12 cases."
    expect refusal(ann, it => it.cases[0].outcomes.truncate(1))
      == "Case 1 needs from 2 to 6 outcomes."
    expect refusal(ann, it => it.cases[1].outcomes.push(ProposedOutcome { id: 9, text: " accept" }))
      == "Case 2 has the same outcome twice."
    for gap in ["  ", "\u{a0}"] {
      expect refusal(ann, it => {
        (it.cases[1].outcomes[0].text, it.cases[1].outcomes[1].text) = ("Pay half", "Pay{gap}half")
      }) == "Case 2 has the same outcome twice."
    }

    for intended in [none, some(7)] {
      expect refusal(ann, it => { it.cases[2].intended = intended })
        == "Choose the outcome that you intend in case 3."
    }

    expect ann.send(Server.rulebook.overview()).rules.is_empty()
  })
}

test "a case can't offer two choices that a reader couldn't tell apart" {
  play(() => {
    (ann, _) = invited("ann", :analyst)
    expect refusal(ann, it => { it.cases[0].outcomes[1].text = "The wording doesn’t say." })
      == "Every case already offers “The wording doesn't say”, so take it out of case 1."
    expect refusal(ann, it => { it.cases[0].outcomes[1].text = "Ac\u{ad}cept" })
      == "Case 1 has the same outcome twice."
  })
}

test "the largest round that the form allows can be posted, answered and closed" {
  play(() => {
    var rule = sample_rule()
    edit case = rule.proposal.cases[0]
    (case.situation, case.reason) = ("🚗".repeat(1_000), "🚗".repeat(500))
    case.outcomes = List.filled_by(6, id => ProposedOutcome { id, text: "{id}{"🚗".repeat(199)}" })
    rule.proposal = Proposal { wording: "🚗".repeat(3_000), cases: List.filled(12, case) }
    (ann, _) = invited("ann", :analyst)
    id = ann.send(Server.rounds.post(rule))
    answer(invited("dev", :developer).0, id, "aaaaaaaaaaaa")
    answer(invited("tess").0, id, "aaaaaaaaaaaf")
    ann.send(Server.rounds.close(id, 1))
    expect ann.send(Server.rule_page.show(id, none)).statuses == [:misread]
  })
}

fn refusal(analyst: scenarios.TestClient, spoil: fn(edit Proposal)) -> Text {
  var rule = sample_rule()
  spoil(edit rule.proposal)
  _ = analyst.send(Server.rounds.post(rule)) catch e { return e.message }
  "It was posted."
}

// ## Through the page

test "an analyst writes a rule, is told what she left out, and opens its round" with test_tabs {
  play(() => {
    tab = invited("ann", :analyst).0.open_tab("/")
    tab.click("Post a rule")
    tab.type("Title", "Excess")
    tab.type("Wording", "We pay what's over 100.")
    tab.type("Situation in case 1", "A claim for 100.")
    tab.type("Outcome 1A", "Pay")
    tab.type("Outcome 1B", "Refuse")
    tab.click("Intend 1B")
    tab.click("Add a case")
    expect tab.value("Outcome 2B") == "Refuse"
    tab.type("Situation in case 2", "A claim for 101.")
    tab.click("Add an outcome to case 2")
    tab.type("Outcome 2C", "Pay 1")
    tab.click("Open round 1")
    expect tab.is_visible("Choose the outcome that you intend in case 2.")

    tab.click("Intend 2C")
    tab.click("Remove outcome 2A")
    tab.click("Open round 1")
    expect tab.texts(css(".situation")) == ["A claim for 100.", "A claim for 101."]
    expect tab.texts(css(".intended .letter + span")) == ["Refuse", "Pay 1"]
  })
}

test "a half-written rule is still there after a reload" with test_tabs {
  play(() => {
    tab = invited("ann", :analyst).0.open_tab("/new")
    tab.click("Start from an example")
    tab.type("Outcome 3C", "Ask Bo")
    wait(2s)
    tab.reload()
    expect tab.value("Outcome 3C") == "Ask Bo" and tab.is_checked("Intend 3C")
    tab.click("Open round 1")
    expect tab.count(css(".case")) == 3
    tab.visit("/new")
    expect tab.value("Title") == ""
  })
}

test "the example isn't offered once it would replace something" with test_tabs {
  play(() => {
    tab = invited("ann", :analyst).0.open_tab("/new")
    expect tab.is_visible("Start from an example")
    field =
      each("Title", "Area", "Wording", "Situation in case 1", "Outcome 1B", "Reason in case 1")
    tab.type(field, "Mine")
    expect not tab.is_visible("Start from an example")
    wait(2s)
    tab.reload()
    expect tab.value(field) == "Mine" and not tab.is_visible("Start from an example")
  })
}

test "an area that's in use is suggested, and one that's too long is refused" with test_tabs {
  play(() => {
    (ann, _) = invited("ann", :analyst)
    _ = (post_sample(ann), post_sample(ann))
    tab = ann.open_tab("/new")
    tab.click("Start from an example")
    tab.type("Area", "x".repeat(41))
    tab.click("Open round 1")
    expect tab.is_visible("Keep the area to 40 characters.")
    tab.type("Area", "cla")
    expect tab.texts(css("[role=option]")) == ["Claims"]
    tab.click(css("[role=option]"))
    tab.click("Open round 1")
    expect tab.has_text(css("hgroup"), "Claims · ann")
  })
}

test "a draft is discarded only once the analyst has confirmed that" with test_tabs {
  play(() => {
    tab = invited("ann", :analyst).0.open_tab("/new")
    tab.type("Title", "Excess")
    tab.click("Discard")
    tab.click("Cancel")
    expect tab.value("Title") == "Excess"
    tab.click("Discard")
    tab.click("Discard it")
    tab.click("Post a rule")
    expect tab.value("Title") == "" and tab.is_visible("Start from an example")
  })
}

test "a reader isn't offered the form" with test_tabs {
  play(() => {
    tab = invited("bo", :developer).0.open_tab("/")
    expect not tab.is_visible("Post a rule")
    tab.visit("/new")
    expect tab.is_visible("Only an analyst can post a rule.")
  })
}
