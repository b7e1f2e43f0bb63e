import server/scenarios { kill, start }
import ./account { signed_in }
import ./answers
import ./main { play }
import ./people
import ./people { invited }
import ./rule_page
import ./samples { answer, post_sample }

with scenarios

test "a reader's choices and notes can be changed, and outlast a crash" {
  play(() => {
    ((ann, _), (bo, _)) = (invited("ann", :analyst), invited("bo", :developer))
    id = post_sample(ann)
    answer(bo, id, "ab-")
    answer(bo, id, "?--")
    _ = bo.send(Server.answers.explain(at(id, 2), Edit.of("", "Which loss?")))
    kill()
    start([])
    expect bo.send(Server.rule_page.show(id, none)).stage is :answering(own)
      and own.map(it => it.choice) == [some(:cannot_tell), some(:outcome(1)), none]
      and own.map(it => copy it.note) == ["", "", "Which loss?"]
  })
}

test "an analyst can't answer, and can't answer her own round even as a developer" {
  play(() => {
    ((ann, ann_id), (amy, _)) = (invited("ann", :analyst), invited("amy", :analyst))
    id = post_sample(ann)
    expect answer(amy, id, "a") fails e and e.message == "Only developers and testers can answer."
    signed_in("admin").send(Server.people.set_role(ann_id, :developer))
    expect answer(ann, id, "a") fails e and e.message == "You can't answer a round that you opened."
  })
}

test "a reader whose role changes still counts once, in the role that they began with" {
  play(() => {
    ((ann, _), (bo, bo_id)) = (invited("ann", :analyst), invited("bo", :developer))
    id = post_sample(ann)
    answer(bo, id, "a--")
    signed_in("admin").send(Server.people.set_role(bo_id, :tester))
    answer(bo, id, "abc")
    readers = ann.send(Server.rule_page.show(id, none)).readers
    expect readers.map(it => (it.role, it.answered)) == [(:developer, 3)]
  })
}

test "an answer to a round, a case or an outcome that isn't there is refused" {
  play(() => {
    ((ann, _), (bo, _)) = (invited("ann", :analyst), invited("bo"))
    id = post_sample(ann)
    expect answer(bo, id, "a", round: 2) fails e and e.message == "There's no such round."
    for number in [-1, 3] {
      expect bo.send(Server.answers.choose(at(id, number), :outcome(0))) fails e
        and e.message == "There's no such case."
      expect bo.send(Server.answers.explain(at(id, number), Edit.of("", "Hm"))) fails e
        and e.message == "There's no such case."
      expect bo.send(Server.answers.choose(at(id, 2), :outcome(number))) fails e
        and e.message == "That isn't one of this case's outcomes."
    }

    expect ann.send(Server.rule_page.show(id, none)).readers.is_empty()
  })
}

fn at(id: Str, case: Int) -> CaseRef { CaseRef { rule_id: id, round: 1, case } }
