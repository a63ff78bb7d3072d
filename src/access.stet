// Who may see and do what. Queries and mutations get their rows from these functions, and don't
// test the user themselves.
import calls
import server/backend { User }
import server/private_rows { Private }
import ./request { Request }
import ./state { State }

// ## Askers

// Anyone can join, so it's being given a department that lets someone in.
pub fn department_to_ask_for(db: State, user: User) -> Text {
  db.placements.get(user.id)
    else fail calls.forbidden("You can ask once a finance director has put you in a department.")
}

// Returns none if the request is someone else's.
pub fn read_own(user: User, stored: Private<Request>) -> Request? {
  claim if result is some(own) { own.asker_id == user.id }

  request = try stored.read(private_rows.read_as(user.id))
  if request.asker_id == user.id { request } else { none }
}

// Someone else's request is refused as if it didn't exist.
pub fn own_request(db: State, user: User, id: Str) -> Request {
  stored = db.requests.get(id) else fail calls.not_found()
  read_own(user, stored) else fail calls.not_found()
}

// The user's requests with their ids, newest first.
pub fn own_requests(db: State, user: User) -> List<(Text, Request)> {
  rows = db.requests.all_with_key(it => it.asker, user.id).reversed().to_list()
  rows.filter_map(((id, stored)) => (id, try read_own(user, stored)))
}
