import calls { Edit }
import tasks
import server/scenarios { TestClient, anonymous }
import ./account { signed_in }
import ./answers { CaseRef }
import ./main { play }
import ./people { invited }
import ./rounds
import ./rule_page
import ./samples { answer, post_sample }

with scenarios

fn results(viewer: TestClient, id: Str) -> Results {
  :closed(shown) = viewer.send(Server.rule_page.show(id, none)).stage else panic("it's open")
  shown
}

test "closing a round shows everyone the answers and the intended outcomes" {
  play(() => {
    (ann, _) = invited("ann", :analyst)
    id = post_sample(ann)
    answer(invited("dev", :developer).0, id, "ab?")
    answer(invited("tess").0, id, "a-c")
    ann.send(Server.rounds.close(id, 1))
    shown = results(invited("bystander").0, id)
    expect shown.verdict is :misread and shown.closed_by == "ann"
    expect shown.cases.map(it => (it.intent.outcome, it.finding.answered, it.finding.matching))
      == [(0, 2, 2), (1, 1, 1), (2, 2, 1)]
    expect shown.cases[2].responses.map(it => it.choice) == [some(:cannot_tell), some(:outcome(2))]
    expect anonymous().send(Server.rule_page.show(id, none)) fails e and e.kind is :signed_out
  })
}

test "a round is judged by its own answers, and not by another rule's" {
  play(() => {
    ((ann, _), (dev, _)) = (invited("ann", :analyst), invited("dev", :developer))
    (tess, _) = invited("tess")
    ids = [post_sample(ann), post_sample(ann), post_sample(ann)]
    for i, testers_answers in ["abc", "ab-", "abb"] {
      answer(dev, ids[i], "abc")
      answer(tess, ids[i], testers_answers)
    }

    for id in ids { ann.send(Server.rounds.close(id, 1)) }
    expect ids.map(id => results(ann, id).verdict) == [:understood, :too_few_answers, :misread]
  })
}

test "only its analyst or an admin can close a round, and only once" {
  play(() => {
    (ann, _) = invited("ann", :analyst)
    id = post_sample(ann)
    expect invited("bo", each(:analyst, :developer)).0.send(Server.rounds.close(id, 1)) fails e
      and e.message == "Only this rule's analyst or an admin can close its round."
    expect ann.send(Server.rounds.close(id, 2)) fails e and e.message == "There's no such round."
    signed_in("admin").send(Server.rounds.close(id, 1))
    expect ann.send(Server.rounds.close(id, 1)) fails e
      and e.message == "This round has already been closed."
    expect results(ann, id).closed_by == "Admin"
  })
}

test "nobody can answer or add a note once the round has closed" {
  play(() => {
    ((ann, _), (bo, _)) = (invited("ann", :analyst), invited("bo"))
    id = post_sample(ann)
    ann.send(Server.rounds.close(id, 1))
    too_late = "This round has closed, so that wasn't saved."
    expect answer(bo, id, "a") fails e and e.message == too_late
    at = CaseRef { rule_id: id, round: 1, case: 0 }
    expect bo.send(Server.answers.explain(at, Edit.of("", "Hm"))) fails e and e.message == too_late
  })
}

test "answers that race the closing are either counted or refused" {
  set_time_limit(2m)
  play(() => {
    ((ann, _), (dev, _)) = (invited("ann", :analyst), invited("dev", :developer))
    (tess, _) = invited("tess")
    id = post_sample(ann)
    answer(dev, id, "ab-")
    answer(tess, id, "ab-")
    last_case = CaseRef { rule_id: id, round: 1, case: 2 }
    simulate(only: [], () => {
      is_saved = tasks.map_index(3, i => {
        reply = match i {
          0 => dev.post_call(Server.answers.choose(last_case, :outcome(2)))
          1 => ann.post_call(Server.rounds.close(id, 1))
          else => tess.post_call(Server.answers.choose(last_case, :outcome(2)))
        }

        reply.status() == 200
      })

      shown = results(ann, id)
      expect shown.cases[2].finding.answered == is_saved.count(it => it) - 1
      expect (shown.verdict is :understood) == is_saved.all(it => it)
    })
  })
}

test "a round is closed once, with its verdict, even if the server crashes or its disk fails" {
  set_time_limit(2m)
  play(() => {
    (ann, _) = invited("ann", :analyst)
    id = post_sample(ann)
    answer(invited("dev", :developer).0, id, "abc")
    answer(invited("tess").0, id, "abc")
    same_call = ann.with_header("idempotency-key", "closing")
    _ = simulate(() => same_call.post_call(Server.rounds.close(id, 1)))
    same_call.send(Server.rounds.close(id, 1))
    expect results(ann, id).verdict is :understood
  })
}
