// A rule's life over several rounds.
import random
import tasks
import test_tabs { css }
import server/scenarios { becomes_true, wait }
import ../share/questions { Situation }
import ./helpers { first_admin, gather, hold_split_round, later_round, retyped, sample_rule }
import ./main { play }
import ./rounds
import ./rule_page

with scenarios

test "answers to an earlier wording don't count for the current one" {
  play(() => {
    team = gather()
    id = team.ann.post(sample_rule())
    team.dev.answer(id, "abc")
    team.tess.answer(id, "abc")
    expect team.dev.statuses(id) == [:open]
    team.ann.close(id)
    expect team.dev.statuses(id) == [:understood]

    team.ann.reword(id, 1, "Report it in 30 days.")
    expect team.dev.statuses(id) == [:understood, :open]
    expect team.tess.answer(id, "abc", round: 1) fails e and e.message.contains("has closed")
    team.dev.answer(id, "abc", round: 2)
    team.ann.close(id, round: 2)
    expect team.dev.statuses(id) == [:understood, :too_few_answers]
  })
}

test "a wording that was misread can't be asked again, even two rounds later" {
  play(() => {
    team = gather()
    id = team.ann.post(sample_rule())
    team.tess.answer(id, "b")
    team.ann.close(id)
    refusal = "This wording was misread in round 1. Reword it before you ask again."
    expect team.ann.reword(id, 1, " REPORT a loss\nwithin  30 days.") fails e
      and e.message == refusal
    team.ann.reword(id, 1, "Report it in 30 days.")
    team.ann.close(id, round: 2)
    expect team.ann.reword(id, 2, "Report a loss within 30 days.") fails e and e.message == refusal

    // Nobody answered round 2, so its wording can be tried again.
    team.ann.reword(id, 2, "Report it in 30 days.")
    expect team.ann.statuses(id) == [:misread, :too_few_answers, :open]
    expect team.ann.page(id, round: 3).earlier_wording == "Report it in 30 days."
  })
}

test "only the rule's analyst rewords it, once its round has closed" {
  play(() => {
    team = gather()
    id = team.ann.post(sample_rule())
    expect team.ann.reword(id, 1, "New.") fails e and e.message == "Close the open round first."
    team.ann.close(id)
    for other in [copy team.admin, team.admin.invite("Amy", :analyst), copy team.tess] {
      expect other.reword(id, 1, "New.") fails e
        and e.message == "Only this rule's analyst can reword it."
    }
  })
}

test "of two rewordings at once, one opens a round, which a stale Close leaves open" {
  play(() => {
    team = gather()
    id = team.ann.post(sample_rule())
    team.ann.close(id)
    rewording = Server.rounds.reword(id, 1, later_round(2))
    replies = tasks.map_index(2, _ => team.ann.post_call(rewording))
    expect replies.count(reply => reply.contains("Another round has been opened meanwhile.")) == 1
    expect team.ann.close(id) fails e and e.message.contains("already been closed")
    expect team.ann.statuses(id) == [:too_few_answers, :open]
  })
}

test "earlier results are put away from readers for as long as a later round is open" {
  play(() => {
    team = gather()
    id = team.ann.post(sample_rule())
    first_round = Server.rule_page.show(id, 1)
    team.ann.close(id)
    team.ann.reword(id, 1, "New.")
    expect team.tess.send(first_round).stage is :put_away
      and team.ann.send(first_round).stage is :closed(_)
    team.ann.close(id, round: 2)
    expect team.tess.send(first_round).stage is :closed(_)
  })
}

// ## Through the page

test "the analyst rewords a misread rule, and it's understood in round 2" with test_tabs {
  play(() => {
    team = gather()
    id = hold_split_round(team)
    team.ann.close(id)
    tab = team.ann.open_tab("/rules/{id}")
    tab.click("Reword the rule")
    expect tab.is_checked("Intend 1A")
      and tab.is_checked("Intend 2B")
      and tab.is_checked("Intend 3C")
    expect tab.value("Reason in case 3") == "A person decides."
    expect tab.count(css(".repeated")) == 3
    tab.click("Open round 2")
    expect tab.is_visible("This wording was misread in round 1. Reword it before you ask again.")

    tab.type("Wording", "Report a loss within 30 days of finding it.")
    tab.click("Remove case 1")
    tab.type("Situation in case 1", "A flood is reported on day 32.")
    expect tab.count(css(".repeated")) == 1
    expect tab.texts(css(".last-time .badge"))
      == ["Readers split", "A whole role misread", "Readers split"]
    tab.click("Open round 2")
    expect tab.texts(css(".situation"))
      == ["A flood is reported on day 32.", "A leak is found on day 40."]

    team.dev.answer(id, "bc", round: 2)
    team.tom.answer(id, "bc", round: 2)
    wait(2s)
    tab.click("Close the round")
    tab.click("Close it")
    expect tab.is_visible("Everyone read it alike")
    expect tab.texts(css("[role=tab]")) == ["Round 1 Misread", "Round 2 Understood"]
    tab.click("Round 1 Misread")
    expect tab.texts(css(".wording")) == ["Report a loss within 30 days."]
    expect not tab.is_visible("Reword the rule")
  })
}

test "the warning about a repeated case stays if she only adds a space to it" with test_tabs {
  play(() => {
    team = gather()
    id = team.ann.post(sample_rule())
    team.ann.close(id)
    tab = team.ann.open_tab("/rules/{id}/reword")
    tab.type("Situation in case 1", "A theft is reported on day 30. ")
    expect tab.count(css(".repeated")) == 3
  })
}

const situations: List<Situation> = ["It's from round 1.", `From "round 2".`, "Never asked."]

// Setting the scene takes most of the time, so one scene tries each situation in each row.
test "just the cases that any earlier round asked get a warning" with test_tabs {
  set_time_limit(2m)
  play(() => {
    admin = first_admin()
    var rule = sample_rule()
    rule.proposal.cases[0].situation = situations[0]
    id = admin.post(rule)
    admin.close(id)
    rule.proposal.cases[0].situation = situations[1]
    admin.send(Server.rounds.reword(id, 1, rule.proposal))
    admin.close(id, round: 2)

    tab = admin.open_tab("/rules/{id}/reword")
    tab.click("Add a case")
    var rng = random.new(1)
    for row in 1..=4 {
      for i, situation in situations {
        for changed in [0, 3, 20] {
          changes = List.filled_by(changed, _ => u8(rng.below(256)))
          tab.type("Situation in case {row}", retyped(situation, changes))
          expect tab.count(css("[aria-label='Case {row}'] .repeated")) == Int(i < 2)
        }
      }
    }
  })
}

test "a reader's screen moves on to the next round, with a blank sheet" with test_tabs {
  play(() => {
    team = gather()
    id = team.ann.post(sample_rule())
    team.tess.answer(id, "abb")
    tab = team.tess.open_tab("/rules/{id}")
    team.ann.close(id)
    expect becomes_true(5s, () => tab.is_visible("This wording wasn't read as intended"))
    expect not tab.is_visible("Reword the rule")
    team.ann.reword(id, 1, "Report a loss within 30 working days.")
    expect becomes_true(5s, () => tab.is_visible("0 of 3 answered"))
    tab.click("What changed since round 1")
    expect tab.has_text(css(".changes ins"), "working")
    tab.click("Round 1 Misread")
    expect tab.has_text(css(".empty"), "would give away round 2") and tab.count(css(".case")) == 0
    tab.visit("/rules/{id}/reword")
    expect tab.has_text(css(".empty"), "only by its analyst")
  })
}

test "a link to a rule or a round that isn't there says so" with test_tabs {
  play(() => {
    team = gather()
    tab = team.ann.open_tab("/rules/{team.ann.post(sample_rule())}?round={each(0, 2)}")
    expect tab.is_visible("There's no such round.")
    tab.visit("/rules/nothing")
    expect tab.is_visible("There's no such rule.")
  })
}
