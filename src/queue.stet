// The waiting requests and overruns, sorted by whose turn it is. That isn't saved, since it changes
// whenever a total or a role does.
import server/backend { Now, User }
import server/http
import server/members { Members }
import ./access { Approver }
import ./backlog { Weighed }
import ./deciding { Case }
import ./invoices { ShownInvoice }
import ./notes { Glimpse }
import ./referral { Referral }
import ./roles
import ./state { State, database }
import ./summary { Summary }

// Who a request is waiting for, from one approver's point of view.
pub type Turn = yours | buyers | directors | own_request

pub data Waiting {
  request: Summary,
  overrun: ShownInvoice?,  // if it's this that waits, and not the request
  case: Case,
  referral: Referral,
  turn: Turn,
  is_asker_disabled: Bool,
  notes: Glimpse,
}

// Oldest first. This reads the store itself, since a query that takes `db` can't read the accounts.
// The user is tested before that, because a proof can't see inside `database.read`.
export query waiting(call: http.Request, user: User, now: Now) -> List<Waiting> {
  approver = access.approver(user)
  accounts = database.members()
  database.read(call, db => rows(db, approver, accounts, now))
}

fn rows(db: State, approver: Approver, accounts: Members, now: Moment) -> List<Waiting> {
  claim every it in result { it.notes.is_of(db, it.request.id, approver.id) }

  buyer_ids = buyers_among(accounts)
  access.weighed_backlog(db, approver, now).map(weighed => {
    Weighed { request, overrun, case, referral } = weighed
    turn = whose_turn(approver.id, approver.rank, weighed, buyer_ids)
    is_asker_disabled = accounts.get(request.asker_id)?.disabled == true
    request_id = overrun?.request_id else case.id
    Waiting {
      request: Summary(db, request_id, request),
      overrun: overrun.map(invoice => ShownInvoice(db, case.id, invoice)),
      case,
      referral,
      turn,
      is_asker_disabled,
      notes: notes.glimpse(db, approver, request_id, _ => true),
    }
  })
}

// The ids of the buyers who can sign in.
pub fn buyers_among(accounts: Members) -> List<Text> {
  accounts.list().items
    .filter(it => roles.with_rank(it.role) is :buyer and not it.disabled and not it.invited)
    .map(it => it.id)
}

// A director may also decide a request that doesn't need one, but it's only their turn if its asker
// is a buyer, or the office has none.
pub fn whose_turn(user_id: Str, rank: Int, weighed: Weighed, buyer_ids: [Text]) -> Turn {
  Weighed { request, case, referral, .. } = weighed
  needs_director = case.is_over_limit() or referral.has_reason()
  is_for_buyer = not (needs_director or buyer_ids.is_empty() or buyer_ids.has(request.asker_id))
  match access.obstacle(user_id, rank, request, case.is_over_limit(), referral) {
    some(:own_request) => :own_request
    some(_) => :directors
    none if roles.is_director(rank) and is_for_buyer => :buyers
    none => :yours
  }
}
