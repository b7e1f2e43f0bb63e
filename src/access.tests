// Who may call what, and who can learn a secret. These tests make up calls from those that a scene
// has made, so the scenes close a round by the bare call, without `close` reading its verdict.
import calls { Edit }
import time
import server/access_test { Customer }
import server/scenarios { Reply, anonymous }
import server/two_worlds
import ./answers { CaseRef, WordRef }
import ./helpers { Person, first_admin, joined, later_round, sample_rule }
import ./main { play }
import ./people
import ./reminders
import ./rounds
import ./upkeep

// Everyone works on the same rules, so this tests the roles. It finds each export by itself, and
// fails if someone can use one that their role may not.
test "each role is refused the routes that aren't for it" with scenarios {
  set_time_limit(5m)
  access_test.run(play, set_up_users, [:shared("/*")])
}

// This plays a scene twice, changing only a secret, and fails if any route then sends an outsider
// something different.
test "only an admin can tell what someone's email address is" with scenarios {
  set_time_limit(5m)
  two_worlds.run(play, worlds => {
    admin = first_admin()
    bo = admin.invite("Bo", :analyst)
    _ = worlds.secretly_either(
      owner: admin.client,
      outsiders: [bo.client, anonymous()],
      () => admin.post_call(Server.people.invite("Ann", "ann@example.com", :tester)),
      () => admin.post_call(Server.people.invite("Ann", "amy@example.com", :tester)),
    )

    // The test can't make up these calls by itself.
    _ = ask_twice(bo)
    id = bo.post(sample_rule())
    bo.send(Server.rounds.close(id, 1))
    bo.send(Server.upkeep.set_archived(id, true))
    expect bo.send(Server.upkeep.hand_over(id, bo.id)) fails e and e.kind is :forbidden
  })
}

test "nobody else can tell what the analyst intends while her round is open" with scenarios {
  set_time_limit(5m)
  two_worlds.run(
    play,
    worlds => {
      admin = first_admin()
      (ann, amy) = (admin.invite("Ann", :analyst), admin.invite("Amy", :analyst))
      dev = admin.invite("Dev", :developer)
      var other = sample_rule()
      other.proposal.cases[0].intended = 1
      other.proposal.cases[0].reason = "Another reason."
      _ = worlds.secretly_either(
        owner: ann.client,
        outsiders: [dev.client, amy.client, admin.client, anonymous()],
        () => ann.post_call(Server.rounds.post(sample_rule())),
        () => ann.post_call(Server.rounds.post(other)),
      )
      dev.answer(dev.overview().rules[0].id, "abc")
    },
    except: ["POST /_calls/rounds/close"],
  )
}

test "nobody else can tell what a reader has said while the round is open" with scenarios {
  set_time_limit(5m)
  two_worlds.run(
    play,
    worlds => {
      admin = first_admin()
      ann = admin.invite("Ann", :analyst)
      (dev, tess) = (admin.invite("Dev", :developer), admin.invite("Tess", :tester))
      at = CaseRef { rule_id: ann.post(sample_rule()), round: 1, case: 0 }
      tess.answer(at.rule_id, "abc")
      _ = worlds.secretly_either(
        owner: dev.client,
        outsiders: [ann.client, tess.client, admin.client, anonymous()],
        () => voice_doubts(dev, at),
        () => dev.post_call(Server.answers.choose(at, :outcome(0))),
      )
    },
    except: ["POST /_calls/rounds/close"],
  )
}

// The analyst may see round 1's results meanwhile, and so may anyone those of another rule.
test "no closed round gives away what a reader has said in a later one" with scenarios {
  set_time_limit(5m)
  two_worlds.run(
    play,
    worlds => {
      admin = first_admin()
      ann = admin.invite("Ann", :analyst)
      (dev, tess) = (admin.invite("Dev", :developer), admin.invite("Tess", :tester))
      (id, other_id) = (ann.post(sample_rule()), ann.post(sample_rule()))
      dev.answer(id, "b")
      for each_id in [copy id, copy other_id] { ann.send(Server.rounds.close(each_id, 1)) }
      ann.reword(id, 1, "New.")
      at = CaseRef { rule_id: id, round: 2, case: 0 }
      _ = worlds.secretly_either(
        owner: dev.client,
        outsiders: [ann.client, tess.client, admin.client],
        () => voice_doubts(dev, at),
        () => dev.post_call(Server.answers.choose(at, :outcome(0))),
      )

      // The test leaves out closing, which does tell. Being refused it mustn't.
      expect tess.send(Server.rounds.close(id, 2)) fails e and e.kind is :forbidden
      expect ann.send(Server.rounds.close(id, 1)) fails e and e.kind is :invalid
      expect ann.page(id, round: 1).stage is :closed(_)
      expect tess.page(other_id, round: 1).stage is :closed(_)

      // The test can't make up this call by itself.
      admin.send(Server.upkeep.hand_over(other_id, ann.id))
    },
    except: ["POST /_calls/rounds/close"],
  )
}

// A sheet's key isn't private, so a query could count the sheets without unlocking any.
test "nobody else can tell that a reader who has answered nothing has doubts" with scenarios {
  set_time_limit(5m)
  two_worlds.run(
    play,
    worlds => {
      admin = first_admin()
      ann = admin.invite("Ann", :analyst)
      (dev, tess) = (admin.invite("Dev", :developer), admin.invite("Tess", :tester))
      at = CaseRef { rule_id: ann.post(sample_rule()), round: 1, case: 0 }
      tess.answer(at.rule_id, "a")
      _ = worlds.secretly(
        owner: dev.client,
        outsiders: [ann.client, tess.client],
        () => dev.post_call(Server.answers.explain(at, Edit.of("", "Is day 30 in?"))),
      )
    },
    except: ["POST /_calls/rounds/close"],
  )
}

test "naming, excusing and reminding a reader don't tell what they've said" with scenarios {
  set_time_limit(5m)
  two_worlds.run(
    play,
    worlds => {
      admin = first_admin()
      ann = admin.invite("Ann", :analyst)
      (dev, tess) = (admin.invite("Dev", :developer), admin.invite("Tess", :tester))
      var rule = sample_rule()
      rule.proposal.readers = [copy dev.id, copy tess.id]
      at = CaseRef { rule_id: ann.post(rule), round: 1, case: 0 }
      _ = worlds.secretly_either(
        owner: dev.client,
        outsiders: [ann.client, tess.client],
        () => voice_doubts(dev, at),
        () => dev.post_call(Server.answers.choose(at, :outcome(0))),
      )
      _ = ann.send(Server.reminders.send(at.rule_id, 1))
      ann.excuse(at.rule_id, dev)

      // The test can't make up this call by itself.
      other_id = ann.post(sample_rule())
      ann.send(Server.rounds.close(other_id, 1))
      ann.send(Server.upkeep.set_archived(other_id, true))
    },
    except: ["POST /_calls/rounds/close"],
  )
}

// The test needs a secret that its owner can read back, so Dev also leaves that choice in a round
// that stays open.
test "nobody can tell what a cleared answer was, even once the round has closed" with scenarios {
  set_time_limit(5m)
  two_worlds.run(
    play,
    worlds => {
      admin = first_admin()
      ann = admin.invite("Ann", :analyst)
      (dev, tess) = (admin.invite("Dev", :developer), admin.invite("Tess", :tester))
      (id, open_id) = (ann.post(sample_rule()), ann.post(sample_rule()))
      tess.answer(id, "abc")
      _ = worlds.secretly_either(
        owner: dev.client,
        outsiders: [ann.client, tess.client],
        () => answer_and_clear(dev, "a", kept_in: open_id, cleared_in: id),
        () => answer_and_clear(dev, "b", kept_in: open_id, cleared_in: id),
      )
      ann.send(Server.rounds.close(id, 1))
      expect tess.page(id, round: 1).stage is :closed(_)
    },
    except: ["POST /_calls/rounds/close"],
  )
}

fn answer_and_clear(reader: Person, letter: Str, kept_in: Str, cleared_in: Str) -> Reply {
  for id in [kept_in, cleared_in] { reader.answer(id, letter) }
  reader.post_call(Server.answers.choose(CaseRef { rule_id: cleared_in, round: 1, case: 0 }, none))
}

// Says all three of the things that a reader can.
fn voice_doubts(reader: Person, at: CaseRef) -> Reply {
  _ = reader.send(Server.answers.explain(at, Edit.of("", "Is day 30 in?")))
  reader.send(Server.answers.mark(WordRef { rule_id: at.rule_id, round: at.round, word: 0 }, true))
  reader.post_call(Server.answers.choose(at, :cannot_tell))
}

test "a rule's former analyst can't tell what her successor intends" with scenarios {
  set_time_limit(5m)
  two_worlds.run(
    play,
    worlds => {
      admin = first_admin()
      (ann, amy) = (admin.invite("Ann", :analyst), admin.invite("Amy", :analyst))
      id = ann.post(sample_rule())
      ann.send(Server.rounds.close(id, 1))
      admin.send(Server.upkeep.hand_over(id, amy.id))
      var other = later_round(2)
      other.cases[0].intended = 1
      _ = worlds.secretly_either(
        owner: amy.client,
        outsiders: [ann.client, admin.client],
        () => amy.post_call(Server.rounds.reword(id, 1, later_round(2))),
        () => amy.post_call(Server.rounds.reword(id, 1, other)),
      )
      for number in 1..=2 { _ = ann.page(id, round: number) }
    },
    except: ["POST /_calls/rounds/close"],
  )
}

test "an earlier round doesn't give away what's intended in the one that's open" with scenarios {
  set_time_limit(5m)
  two_worlds.run(play, worlds => {
    admin = first_admin()
    (ann, dev) = (admin.invite("Ann", :analyst), admin.invite("Dev", :developer))
    _ = worlds.secretly_either(
      owner: ann.client,
      outsiders: [dev.client],
      () => ask_twice(ann, intended: 0),
      () => ask_twice(ann, intended: 1),
    )
    dev.answer(dev.overview().rules[0].id, "abc", round: 2)
  })
}

fn ask_twice(analyst: Person, intended: Int = 0) -> Reply {
  var rule = sample_rule()
  rule.proposal.cases[0].intended = intended
  id = analyst.post(rule)
  analyst.send(Server.rounds.close(id, 1))
  var again = later_round(2)
  again.cases[0].intended = intended
  analyst.post_call(Server.rounds.reword(id, 1, again))
}

// Each of these lists what a role may use after `except`, so a route that's added later is refused.
const open_to_all = "/_calls/account/* /_calls/reset/* /_calls/session /_calls/sign_out"
const not_while_waiting = "/_calls/* except {open_to_all}"

// This is called for each of two users, on one server.
fn set_up_users(name: Str) -> Customer {
  (admin, waiting, signed_out) = (first_admin(), joined("new-{name}"), joined("old-{name}"))
  expect signed_out.post("/_calls/sign_out", "").status() == 204
  (analyst, tester) = (admin.invite(name, :analyst), admin.invite("tester-{name}", :tester))
  at = CaseRef { rule_id: analyst.post(sample_rule()), round: 1, case: 0 }
  tester.answer(at.rule_id, "ab")
  _ = tester.send(Server.answers.explain(at, Edit.of("", "A note for {name}")))
  tester.mark(at.rule_id, 0)
  closed = analyst.post(sample_rule())
  analyst.send(Server.rounds.close(closed, 1))
  analyst.reword(closed, 1, "A wording by {name}")
  var named = sample_rule()
  named.proposal.readers = [admin.invite("dev-{name}", :developer).id, copy tester.id]
  named.proposal.due = time.Date.of(2030, 1, 1)
  named_id = analyst.post(named)
  analyst.excuse(named_id, tester)
  analyst.name(named_id, tester)
  leaver = admin.invite("left-{name}", :admin)
  admin.set_disabled(leaver, true)
  Customer {
    people: [copy analyst.client, copy tester.client],
    staff: [copy admin.client],
    staff_only: ["/_calls/people/*", "/_calls/left_behind/*", "/_calls/upkeep/hand_over"],
    refused: [
      (signed_out, "/_calls/account/me"),
      (
        copy tester.client,
        "/_calls/due_dates/set /_calls/reminders/* /_calls/roster/* /_calls/rounds/* /_calls/upkeep/*",
      ),
      (copy analyst.client, "/_calls/answers/*"),
      (waiting, not_while_waiting),
      (copy leaver.client, not_while_waiting),
    ],
  }
}
