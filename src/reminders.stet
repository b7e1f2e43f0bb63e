// The analyst's "Remind" button.
import calls
import server/backend { Tx }
import ../share/turnout { Turnout }
import ./access
import ./roster
import ./round_mail
import ./state { RoundKey, State }

// Mails the named readers who haven't finished, and returns how many that is.
export mutation send(edit db: State, edit tx: Tx, id: Text, number: Int) -> Int {
  spec last = (old db).rosters.row((id, number))?.reminded_at
  claim if last is some(at) and old tx.now < at + 24h { fails }
  claim if succeeds {
    db.rosters.row((id, number))?.reminded_at == if result > 0 { some(tx.now) } else { last }
  }

  actor = access.actor(tx)
  key: RoundKey = (copy id, number)
  round = access.round_to_chase(db, actor, key)
  var named = roster.saved(db, key)
  if named.reminded_at is some(at) and tx.now < at + 24h {
    fail calls.invalid("Readers were reminded less than a day ago.")
  }

  turnout = Turnout { readers: access.progress(db, actor, key), case_count: round.cases.size }
  late = turnout.unfinished(db.awaited_readers(key))
    .filter(reader_id => access.reader_role(tx.members, reader_id) is not none)
  if late.is_empty() { return 0 }
  named.reminded_at = tx.now
  db.rosters.put(key, named)
  round_mail.tell(edit tx, key, late, :reminded)
  late.size
}
