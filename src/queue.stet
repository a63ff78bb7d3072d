// The waiting requests, sorted by whose turn it is. That isn't saved, since it changes whenever a
// total does.
import server/backend { Now, User }
import ./access { Approver }
import ./deciding { Case }
import ./request { Request }
import ./state { State }
import ./summary { Summary }

// Who a request is waiting for, from one approver's point of view.
pub type Turn = yours | buyers | directors | own_request

pub data Waiting { request: Summary, case: Case, turn: Turn }

// Oldest first.
export query waiting(user: User, db: State, now: Now) -> List<Waiting> {
  approver = access.approver(user)
  access.waiting_requests(db, approver).map(((id, request)) => {
    case = deciding.weigh(db, approver, id, request, now)
    Waiting { request: Summary(db, id, request), case, turn: whose_turn(approver, request, case) }
  })
}

// A director may decide a small request too, but it's only their turn if a buyer asked for it.
fn whose_turn(approver: Approver, request: Request, case: Case) -> Turn {
  match access.obstacle(approver, request, case.is_over_limit()) {
    some(:own_request) => :own_request
    some(:over_limit) => :directors
    none
      if approver.is_director and not case.is_over_limit() and request.asker_role is not :buyer =>
        :buyers
    none => :yours
  }
}
