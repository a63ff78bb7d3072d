// Looks up what's waiting for a decision. Each is by id, with the oldest first.
import server/private_rows { Private }
import ./invoice { Invoice }
import ./request { Request }
import ./state { State }

pub fn waiting_requests(db: State) -> Map<Text, Private<Request>> {
  claim every id: Text {
    if result.has(id) { identical(result.get(id), db.requests.row(id)) }
  }

  claim every id: Text { result.has(id) == (db.request(id)?.status is some(:waiting)) }

  db.requests.all_by(it => it.waiting_since).to_map()
}

pub fn waiting_overruns(db: State) -> Map<Text, Private<Invoice>> {
  claim every id: Text {
    if result.has(id) { identical(result.get(id), db.invoices.row(id)) }
  }

  claim every id: Text { result.has(id) == (db.invoice(id)?.status is some(:waiting)) }

  db.invoices.all_by(it => it.waiting_since).to_map()
}
