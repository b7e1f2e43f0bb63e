import calls { Edit }
import time
import server/access_test { Customer }
import server/scenarios { Reply, TestClient, anonymous }
import server/two_worlds
import ./answers { CaseRef, WordRef }
import ./helpers {
  answer, invited, joined, later_round, post_sample, reword, sample_rule, signed_in,
}
import ./main { play }
import ./people
import ./reminders
import ./roster
import ./rounds
import ./rule_page
import ./rulebook
import ./upkeep

// Everyone works on the same rules, so this tests the roles. It finds each export by itself, and
// fails if someone can use one that their role may not.
test "each role is refused the routes that aren't for it" with scenarios {
  set_time_limit(5m)
  access_test.run(play, set_up_users, [:shared("/*")])
}

// This plays a scene twice, changing only a secret, and fails if any route then sends an outsider
// something different.
test "only an admin can tell what someone's email address is" with scenarios {
  set_time_limit(5m)
  two_worlds.run(play, worlds => {
    (admin, (bo, bo_id)) = (signed_in("admin"), invited("bo", :analyst))
    _ = worlds.secretly_either(
      owner: admin,
      outsiders: [bo, anonymous()],
      () => admin.post_call(Server.people.invite("Ann", "ann@example.com", :tester)),
      () => admin.post_call(Server.people.invite("Ann", "amy@example.com", :tester)),
    )

    // The test can't make up these calls by itself.
    _ = ask_twice(bo)
    id = post_sample(bo)
    bo.send(Server.rounds.close(id, 1))
    bo.send(Server.upkeep.set_archived(id, true))
    expect bo.send(Server.upkeep.hand_over(id, bo_id)) fails e and e.kind is :forbidden
  })
}

test "nobody else can tell what the analyst intends while her round is open" with scenarios {
  set_time_limit(5m)
  two_worlds.run(
    play,
    worlds => {
      ((ann, _), (amy, _)) = (invited("ann", :analyst), invited("amy", :analyst))
      (dev, _) = invited("dev", :developer)
      var other = sample_rule()
      other.proposal.cases[0].intended = 1
      other.proposal.cases[0].reason = "Another reason."
      _ = worlds.secretly_either(
        owner: ann,
        outsiders: [dev, amy, signed_in("admin"), anonymous()],
        () => ann.post_call(Server.rounds.post(sample_rule())),
        () => ann.post_call(Server.rounds.post(other)),
      )
      answer(dev, dev.send(Server.rulebook.overview()).rules[0].id, "abc")
    },
    except: ["POST /_calls/rounds/close"],
  )
}

test "nobody else can tell what a reader has said while the round is open" with scenarios {
  set_time_limit(5m)
  two_worlds.run(
    play,
    worlds => {
      ((ann, _), (dev, _), (tess, _)) =
        (invited("ann", :analyst), invited("dev", :developer), invited("tess"))
      at = CaseRef { rule_id: post_sample(ann), round: 1, case: 0 }
      answer(tess, at.rule_id, "abc")
      _ = worlds.secretly_either(
        owner: dev,
        outsiders: [ann, tess, signed_in("admin"), anonymous()],
        () => voice_doubts(dev, at),
        () => dev.post_call(Server.answers.choose(at, :outcome(0))),
      )
    },
    except: ["POST /_calls/rounds/close"],
  )
}

// The analyst may see round 1's results meanwhile, and so may anyone those of another rule.
test "no closed round gives away what a reader has said in a later one" with scenarios {
  set_time_limit(5m)
  two_worlds.run(
    play,
    worlds => {
      ((ann, _), (dev, _), (tess, _)) =
        (invited("ann", :analyst), invited("dev", :developer), invited("tess"))
      (id, other_id) = (post_sample(ann), post_sample(ann))
      answer(dev, id, "b")
      for each_id in [copy id, copy other_id] { ann.send(Server.rounds.close(each_id, 1)) }
      reword(ann, id, 1, "New.")
      at = CaseRef { rule_id: id, round: 2, case: 0 }
      _ = worlds.secretly_either(
        owner: dev,
        outsiders: [ann, tess, signed_in("admin")],
        () => voice_doubts(dev, at),
        () => dev.post_call(Server.answers.choose(at, :outcome(0))),
      )

      // The test leaves out closing, which does tell. Being refused it mustn't.
      expect tess.send(Server.rounds.close(id, 2)) fails e and e.kind is :forbidden
      expect ann.send(Server.rounds.close(id, 1)) fails e and e.kind is :invalid
      expect ann.send(Server.rule_page.show(id, 1)).stage is :closed(_)
      expect tess.send(Server.rule_page.show(other_id, 1)).stage is :closed(_)
    },
    except: ["POST /_calls/rounds/close"],
  )
}

// A sheet's key isn't private, so a query could count the sheets without unlocking any.
test "nobody else can tell that a reader who has answered nothing has doubts" with scenarios {
  set_time_limit(5m)
  two_worlds.run(
    play,
    worlds => {
      ((ann, _), (dev, _), (tess, _)) =
        (invited("ann", :analyst), invited("dev", :developer), invited("tess"))
      at = CaseRef { rule_id: post_sample(ann), round: 1, case: 0 }
      answer(tess, at.rule_id, "a")
      _ = worlds.secretly(
        owner: dev,
        outsiders: [ann, tess],
        () => dev.post_call(Server.answers.explain(at, Edit.of("", "Is day 30 in?"))),
      )
    },
    except: ["POST /_calls/rounds/close"],
  )
}

test "naming, excusing and reminding a reader don't tell what they've said" with scenarios {
  set_time_limit(5m)
  two_worlds.run(
    play,
    worlds => {
      ((ann, _), (dev, dev_id), (tess, tess_id)) =
        (invited("ann", :analyst), invited("dev", :developer), invited("tess"))
      var rule = sample_rule()
      rule.proposal.readers = [copy dev_id, tess_id]
      at = CaseRef { rule_id: ann.send(Server.rounds.post(rule)), round: 1, case: 0 }
      _ = worlds.secretly_either(
        owner: dev,
        outsiders: [ann, tess],
        () => voice_doubts(dev, at),
        () => dev.post_call(Server.answers.choose(at, :outcome(0))),
      )
      _ = ann.send(Server.reminders.send(at.rule_id, 1))
      ann.send(Server.roster.excuse(at.rule_id, 1, dev_id))

      // The test can't make up this call by itself.
      other_id = post_sample(ann)
      ann.send(Server.rounds.close(other_id, 1))
      ann.send(Server.upkeep.set_archived(other_id, true))
    },
    except: ["POST /_calls/rounds/close"],
  )
}

// The test needs a secret that its owner can read back, so Dev also leaves that choice in a round
// that stays open.
test "nobody can tell what a cleared answer was, even once the round has closed" with scenarios {
  set_time_limit(5m)
  two_worlds.run(
    play,
    worlds => {
      ((ann, _), (dev, _), (tess, _)) =
        (invited("ann", :analyst), invited("dev", :developer), invited("tess"))
      (id, open_id) = (post_sample(ann), post_sample(ann))
      answer(tess, id, "abc")
      _ = worlds.secretly_either(
        owner: dev,
        outsiders: [ann, tess],
        () => answer_and_clear(dev, "a", kept_in: open_id, cleared_in: id),
        () => answer_and_clear(dev, "b", kept_in: open_id, cleared_in: id),
      )
      ann.send(Server.rounds.close(id, 1))
      expect tess.send(Server.rule_page.show(id, 1)).stage is :closed(_)
    },
    except: ["POST /_calls/rounds/close"],
  )
}

fn answer_and_clear(reader: TestClient, letter: Str, kept_in: Str, cleared_in: Str) -> Reply {
  for id in [kept_in, cleared_in] { answer(reader, id, letter) }
  reader.post_call(Server.answers.choose(CaseRef { rule_id: cleared_in, round: 1, case: 0 }, none))
}

// Says all three of the things that a reader can.
fn voice_doubts(reader: TestClient, at: CaseRef) -> Reply {
  _ = reader.send(Server.answers.explain(at, Edit.of("", "Is day 30 in?")))
  reader.send(Server.answers.mark(WordRef { rule_id: at.rule_id, round: at.round, word: 0 }, true))
  reader.post_call(Server.answers.choose(at, :cannot_tell))
}

test "a rule's former analyst can't tell what her successor intends" with scenarios {
  set_time_limit(5m)
  two_worlds.run(
    play,
    worlds => {
      ((ann, _), (amy, amy_id)) = (invited("ann", :analyst), invited("amy", :analyst))
      (admin, id) = (signed_in("admin"), post_sample(ann))
      ann.send(Server.rounds.close(id, 1))
      admin.send(Server.upkeep.hand_over(id, amy_id))
      var other = later_round(2)
      other.cases[0].intended = 1
      _ = worlds.secretly_either(
        owner: amy,
        outsiders: [ann, admin],
        () => amy.post_call(Server.rounds.reword(id, 1, later_round(2))),
        () => amy.post_call(Server.rounds.reword(id, 1, other)),
      )
      for number in 1..=2 { _ = ann.send(Server.rule_page.show(id, number)) }
    },
    except: ["POST /_calls/rounds/close"],
  )
}

test "an earlier round doesn't give away what's intended in the one that's open" with scenarios {
  set_time_limit(5m)
  two_worlds.run(play, worlds => {
    ((ann, _), (dev, _)) = (invited("ann", :analyst), invited("dev", :developer))
    _ = worlds.secretly_either(
      owner: ann,
      outsiders: [dev],
      () => ask_twice(ann, intended: 0),
      () => ask_twice(ann, intended: 1),
    )
    answer(dev, dev.send(Server.rulebook.overview()).rules[0].id, "abc", round: 2)
  })
}

fn ask_twice(analyst: TestClient, intended: Int = 0) -> Reply {
  var rule = sample_rule()
  rule.proposal.cases[0].intended = intended
  id = analyst.send(Server.rounds.post(rule))
  analyst.send(Server.rounds.close(id, 1))
  var again = later_round(2)
  again.cases[0].intended = intended
  analyst.post_call(Server.rounds.reword(id, 1, again))
}

// Each of these lists what a role may use after `except`, so a route that's added later is refused.
const open_to_all = "/_calls/account/* /_calls/reset/* /_calls/session /_calls/sign_out"
const not_while_waiting = "/_calls/* except {open_to_all}"

// This is called for each of two users, on one server.
fn set_up_users(name: Str) -> Customer {
  (admin, waiting, signed_out) = (signed_in("admin"), joined("new-{name}"), joined("old-{name}"))
  expect signed_out.post("/_calls/sign_out", "").status() == 204
  ((analyst, _), (tester, tester_id)) = (invited(name, :analyst), invited("tester-{name}", :tester))
  at = CaseRef { rule_id: post_sample(analyst), round: 1, case: 0 }
  answer(tester, at.rule_id, "ab")
  _ = tester.send(Server.answers.explain(at, Edit.of("", "A note for {name}")))
  tester.send(Server.answers.mark(WordRef { rule_id: at.rule_id, round: 1, word: 0 }, true))
  closed = post_sample(analyst)
  analyst.send(Server.rounds.close(closed, 1))
  reword(analyst, closed, 1, "A wording by {name}")
  var named = sample_rule()
  named.proposal.readers = [invited("dev-{name}", :developer).1, copy tester_id]
  named.proposal.due = time.Date.of(2030, 1, 1)
  named_id = analyst.send(Server.rounds.post(named))
  analyst.send(Server.roster.excuse(named_id, 1, tester_id))
  analyst.send(Server.roster.name(named_id, 1, tester_id))
  (leaver, leaver_id) = invited("left-{name}", :admin)
  admin.send(Server.people.set_disabled(leaver_id, true))
  Customer {
    people: [copy analyst, copy tester],
    staff: [admin],
    staff_only: ["/_calls/people/*", "/_calls/left_behind/*", "/_calls/upkeep/hand_over"],
    refused: [
      (signed_out, "/_calls/account/me"),
      (
        tester,
        "/_calls/due_dates/set /_calls/reminders/* /_calls/roster/* /_calls/rounds/* /_calls/upkeep/*",
      ),
      (analyst, "/_calls/answers/*"),
      (waiting, not_while_waiting),
      (leaver, not_while_waiting),
    ],
  }
}
