import test_tabs { css }
import time
import server/scenarios {
  Checkpoint, becomes_true, checkpoint, kill, last_as_reply, listen_at, move_clock, set_peer, start,
  wait, write_bytes,
}
import ../share/questions { Title }
import ./helpers { finish, gather, mail_counts, march, rule_for, subjects }
import ./main { play }
import ./rounds

const asked = "Please answer round 1 of “Late notice”"
const closed = "Closed: round 1 of “Late notice”"

fn last_text(since: Checkpoint, name: Str) -> Text {
  last_as_reply(since.outgoing_calls("MAIL {name}@example.com")).body.lines().join("\n")
}

test "named readers are mailed a link on being named, and at the close" with scenarios, test_tabs {
  play(() => {
    (team, since) = (gather(), checkpoint())
    id = team.ann.post(rule_for([team.dev, team.dan, team.tess, team.dev]))
    expect mail_counts(since) == [1, 1, 1, 0]
    link = "https://app.example/rules/{id}"
    expect last_text(since, "dan")
      == "You've been named as a reader in round 1 of “Late notice”.\n\n{link}"
    expect team.dan.open_tab("/rules/{id}").texts(css("h1")) == ["Late notice"]

    finish(id, [team.dev, team.tess, team.tom])
    team.ann.set_due(id, march(5))
    team.admin.close(id)
    expect mail_counts(since) == [2, 2, 2, 0] and subjects(since, "dan") == [asked, closed]
    expect last_text(since, "dan")
      == "You were a named reader in round 1 of “Late notice”, which has closed. It was due on 2027-03-05 (UTC).\n\n{link}"
  })
}

test "no mail depends on the answers, or has someone else's address" with scenarios {
  play(() => {
    (team, since) = (gather(), checkpoint())
    id = team.ann.post(rule_for([team.dev, team.tess], due: march(5)))
    wait(5s)
    link = "https://app.example/rules/{id}"
    expect last_text(since, "dev")
      == "You've been named as a reader in round 1 of “Late notice”. It is due on 2027-03-05 (UTC).\n\n{link}"
    finish(id, [team.dev])
    team.tess.answer(id, each("ab", "bb", "a-"))
    team.ann.close(id)
    expect mail_counts(since) == [2, 0, 2, 0] and subjects(since, "dev") == [asked, closed]
    expect last_text(since, "dev")
      == "You were a named reader in round 1 of “Late notice”, which has closed. It was due on 2027-03-05 (UTC).\n\n{link}"
    for name in ["dev", "tess"] {
      expect since.places_reached("{name}@example.com") == [:mail("{name}@example.com")]
    }

    for secret in ["ann@example.com", "Accept", "Reject", "Day 30 counts."] {
      expect since.places_reached(secret).is_empty()
    }
  })
}

test "a refused round, and one with nobody named, mail nobody" with scenarios {
  play(() => {
    (team, since) = (gather(), checkpoint())
    expect team.ann.post(rule_for([team.dev, team.dan])) fails e and e.kind is :invalid
    expect team.ann.post(rule_for([team.dev, team.tess, team.ann])) fails e and e.kind is :invalid
    expect team.ann.post(rule_for([team.dev, team.tess], due: time.Date.of(2027, 2, 28))) fails e
      and e.kind is :invalid
    team.ann.close(team.ann.post(rule_for([], due: march(5))))
    expect mail_counts(since) == [0, 0, 0, 0]
  })
}

test "naming someone twice mails them once, and naming an excused one mails them again"
    with scenarios {
  play(() => {
    (team, since) = (gather(), checkpoint())
    id = team.ann.post(rule_for([team.dev, team.dan, team.tess]))
    expect mail_counts(since) == [1, 1, 1, 0]
    for reader in [team.dan, team.tess] { team.ann.excuse(id, reader) }
    for _ in 0..2 { team.ann.name(id, team.tom) }
    expect mail_counts(since) == [1, 1, 1, 1]
    team.ann.name(id, team.tess)
    expect mail_counts(since) == [1, 1, 2, 1]

    // Dan is excused, and Tom can no longer sign in.
    team.admin.set_disabled(team.tom, true)
    team.ann.close(id)
    expect mail_counts(since) == [2, 1, 3, 1]
  })
}

// ## When mail can't be sent

test "unsent mail outlasts a restart, but a closed round asks nobody" with scenarios {
  set_time_limit(2m)
  play(() => {
    (team, since) = (gather(), checkpoint())
    is_set_up = each(true, false)
    if is_set_up { set_peer("smtp", :down) } else { start(["MAIL_FROM="]) }
    _ = team.ann.post(rule_for([team.dev, team.tess], title: "First"))
    team.ann.close(team.ann.post(rule_for([team.dev, team.tess], title: "Second")))
    wait(1m)
    move_clock(240h)
    wait(15m)
    expect mail_counts(since) == [0, 0, 0, 0]

    kill()
    start(["MAIL_FROM=app@example.com"])
    set_peer("smtp", :ok)
    wait(30m)
    expect mail_counts(since) == [2, 0, 2, 0]
    for name in ["dev", "tess"] {
      expect subjects(since, name).sorted()
        == ["Closed: round 1 of “Second”", "Please answer round 1 of “First”"]
    }
  })
}

test "unsent mail is dropped for a reader who has since been excused, or has left" with scenarios {
  play(() => {
    (team, since) = (gather(), checkpoint())
    set_peer("smtp", :down)
    id = team.ann.post(rule_for([team.dev, team.dan, team.tess, team.tom]))
    team.ann.excuse(id, team.dan)
    team.admin.set_disabled(team.tess, true)
    team.admin.set_role(team.tom, :analyst)
    set_peer("smtp", :ok)
    wait(2m)
    expect mail_counts(since) == [1, 0, 0, 0]
  })
}

// The usual fake can only be slow once it has the whole mail, so this test plays the relay itself.
test "a request that a slow relay has yet to take is dropped when its round closes" with scenarios {
  play(() => {
    (team, is_closed) = (gather(), each(false, true))
    id = team.ann.post(rule_for([team.dev, team.tess]))
    wait(5s)
    start(["SMTP=127.0.0.1:2525"])
    listen_at("relay", 2525)
    team.ann.name(id, team.tom)
    for line in ["220 relay", "250 relay"] { _ = say(line) }
    expect say("250 ok").contains("tom@example.com") and say("250 ok").starts_with("DATA")
    if is_closed { team.ann.close(id) }

    // A relay discards a mail that lacks its last dot.
    expect say("354 go on").ends_with("\r\n.\r\n") == not is_closed
  })
}

fn say(line: Str) -> Text { write_bytes("relay", "{line}\r\n", 5s).bytes().utf8_lossy() }

test "readers are told of a close even if the server crashes or its disk fails" with scenarios {
  set_time_limit(3m)
  play(() => {
    team = gather()
    id = team.ann.post(rule_for([team.dev, team.tess]))
    wait(5s)
    (since, same_call) = (checkpoint(), team.ann.client.with_header("idempotency-key", "closing"))
    _ = simulate(() => same_call.post_call(Server.rounds.close(id, 1)))
    same_call.send(Server.rounds.close(id, 1))

    // A crash just after the relay has taken a mail sends it again.
    expect becomes_true(15m, () => ["dev", "tess"].all(name => subjects(since, name).has(closed)))
  })
}

test "any title can be mailed" (title: Title) {
  address = smtp.Address.parse("dev@example.com") else panic("it's an address")
  notice = Notice { rule_id: "r", round: 1, reader_id: "dev", occasion: each(Occasion.all) }
  for pasted in [copy title, "Late\r\nBcc: x@example.com\u{0}\u{7f}\u{85}", "🚗".repeat(100)] {
    details = Details { address: "", title: pasted, due: none }
    compose(notice, details, address, address, "https://app.example").validate()
  }
}

expect one_line(" Late\r\n\u{0}notice: §2 ") == "Late notice: §2"
