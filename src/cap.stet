// The cap on one person's requests, which keeps anyone from burying the queue.
import server/private_rows { Private }
import ./request { Request }
import ./state { State, unsealed }
import ./sums

pub const max_requests = 100
pub const hours = 24

// This has no end, so a request still counts if the server's clock is set back.
pub spec fn counts(stored: Private<Request>, user_id: Str, now: Moment) -> Bool {
  unsealed(stored).asker_id == user_id and unsealed(stored).asked_at > now - 24h
}

// Someone's requests that count toward the cap, whatever became of them, by id.
pub fn counted(db: State, user_id: Text, now: Moment) -> Map<Text, Private<Request>> {
  claim every id: Text {
    result.has(id) == (db.requests.row(id) is some(stored) and counts(stored, user_id, now))
  }

  claim result.size == db.requests.sum(stored => if counts(stored, user_id, now) { 1 } else { 0 })

  since = now - 1h * hours
  found = asked_since(db, user_id, since).filter((_, stored) => {
    request = unsealed(stored)
    request.asker_id == user_id and request.asked_at > since
  })

  proof sums.sum_of_rows(db.requests, found, stored => if counts(stored, user_id, now) {
    1
  } else {
    0
  })

  found
}

// The claims say that this misses none, and `counted` tests each one that it finds.
fn asked_since(db: State, user_id: Text, since: Moment) -> Map<Text, Private<Request>> {
  claim every id: Text {
    if result.has(id) { identical(result.get(id), db.requests.row(id)) }
  }

  claim every id: Text {
    if db.request(id) is some(request)
        and request.asker_id == user_id
        and request.asked_at > since {
      result.has(id)
    }
  }

  later = db.requests.all_by(it => it.asked).after((user_id, since))
  prove every id: Text {
    if db.request(id) is some(request)
        and request.asker_id == user_id
        and request.asked_at > since {
      db.requests.rows_with(it => it.asked, (user_id, request.asked_at)).has(id)
    }
  }

  later.under(user_id).to_map()
}
