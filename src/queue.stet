// The waiting requests, sorted by whose turn it is. That isn't saved, since it changes whenever a
// total does.
import server/backend { Now, User }
import ./access
import ./deciding { Case }
import ./request { Request }
import ./roles
import ./state { State }
import ./summary { Summary }

// Who a request is waiting for, from one approver's point of view.
pub type Turn = yours | buyers | directors | own_request

pub data Waiting { request: Summary, case: Case, turn: Turn }

// Oldest first.
export query waiting(user: User, db: State, now: Now) -> List<Waiting> {
  approver = access.approver(user)
  access.waiting_requests(db, approver).map(((id, request)) => {
    case = deciding.weigh(db, approver, id, request, now)
    turn = whose_turn(user.id, user.role, request, case.is_over_limit())
    Waiting { request: Summary(db, id, request), case, turn }
  })
}

// A director may decide a small request too, but it's only their turn if a buyer asked for it.
pub fn whose_turn(user_id: Str, rank: Int, request: Request, is_over_limit: Bool) -> Turn {
  is_for_buyer = not is_over_limit and request.asker_role is not :buyer
  match access.obstacle(user_id, rank, request, is_over_limit) {
    some(:own_request) => :own_request
    some(:over_limit) => :directors
    none if roles.is_director(rank) and is_for_buyer => :buyers
    none => :yours
  }
}
