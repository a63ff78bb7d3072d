// A director loosens the rules by raising the limit, shortening the period, or taking themselves
// out of a department. That could clear the way for their own requests, so for a while those need
// another director.
import server/backend { Tx }
import ./state { State }

const hold: Duration = 24h * 30

// Call this in a change that loosens the rules.
pub fn record(edit db: State, tx: Tx) {
  // A clock that's been set back mustn't shorten a hold.
  if db.loosened_at.get(tx.user_id) is some(last) and last > tx.now { return }
  db.loosened_at.put(tx.user_id, tx.now)
}

// When a buyer may decide this person's requests again, or none if one may now.
pub fn held_until(db: State, user_id: Str, now: Moment) -> Moment? {
  claim if db.loosened_at.row(user_id) is some(at) and now < at + 24h * 30 {
    result == at + 24h * 30
  } else {
    result is none
  }

  end = (try db.loosened_at.get(user_id)) + hold
  if now < end { end } else { none }
}
