// The day by which a round should be answered. Nothing happens to the round when it has gone by.
import calls
import calls { Edit }
import time
import server/backend { Now, Tx, User }
import ./access
import ./state { RoundKey, State }

// The page tells what's overdue from this. A query that takes the time is run every few seconds,
// which is why the long ones don't take it themselves.
export query today(user: User, now: Now) -> time.Date {
  _ = access.viewer(user)
  time.date(now)
}

// Sets, moves or removes it.
export mutation set(
  edit db: State,
  edit tx: Tx,
  id: Text,
  number: Int,
  due: Edit<time.Date?>,
) -> time.Date? {
  claim if succeeds { db.due_dates.row((id, number)) == result }
  claim identical(db, State { ..old db, due_dates: db.due_dates })

  key: RoundKey = (copy id, number)
  _ = access.round_to_chase(db, access.actor(tx), key)
  new_due = due.over(db.due_dates.get(key))
  save(edit db, tx, key, new_due)
  new_due
}

pub fn save(edit db: State, tx: Tx, key: RoundKey, due: time.Date?) {
  if due is some(day) {
    if day < time.date(tx.now) { fail calls.invalid("The due date has passed.", field: "due") }
    db.due_dates.put(key, day)
  } else {
    db.due_dates.remove(key)
  }
}
