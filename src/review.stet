// One request or invoice, with all that an approver needs to decide it, or to see why it was
// decided.
import server/backend { Now, User }
import server/http
import ../share/money { Money }
import ./access { Approver, Obstacle }
import ./deciding { Case }
import ./invoices { Invoicing, ShownInvoice }
import ./notes { ShownNote }
import ./overruns
import ./policy { Policy }
import ./referral { Referral }
import ./request { Decision, Request }
import ./rolling { Scope }
import ./state { State, database }
import ./summary { Summary }
import ./suppliers { Lookalike }

// An overrun whose excess counts toward a total, with the request that it's on.
pub data CountedExcess { invoice: ShownInvoice, request: Summary }

// A total, and the earlier requests and excesses that it's made up of.
pub data Tally {
  case: Case,
  period_days: Int,
  counted: List<Summary>,
  excesses: List<CountedExcess>,
}

// The notes on the requests that a screen's tallies list. They're by request, and not on each line,
// since one request may have hundreds of excesses.
pub type EarlierNotes = Map<Text, List<ShownNote>>

// What a request's screen and an invoice's both show.
pub data Review {
  request: Summary,
  tally: Tally?,  // A withdrawn request has none, and nor has an invoice that was accepted at once.
  lookalikes: List<Lookalike>,
  referral: Referral,
  with_lookalikes: Tally?,  // what they add to `tally`, if that sum is over the limit
  obstacle: Obstacle?,
  notes: List<ShownNote>?,  // none on the approver's own request
  earlier_notes: EarlierNotes,
}

pub data RequestReview {
  review: Review,
  explanation: Text,
  before_canceling: Summary?,
  may_cancel: Bool,
  invoicing: Invoicing,
}

export query one(user: User, db: State, now: Now, id: Text) -> RequestReview {
  claim if succeeds and db.request(id) is some(asked) and asked.status is :waiting {
    result.review.is_current(db, asked, asked.amount, now)
  }

  claim if succeeds
      and db.request(id)?.status is some(:approved(made) | :refused(made) | :canceled(made, _)) {
    result.review.is_as_saved(made)
  }

  claim if succeeds {
    result.review.request.amount.units == rolling.cents_of(db, id)
      and result.review.adds_up(db, id, result.review.request.amount)
  }

  claim if succeeds and db.request(id) is some(asked) {
    result.review.lists_lookalikes(db, asked, now)
  }

  claim if succeeds { result.review.has_just_its_notes(db, user.id, id) }

  approver = access.approver(user)
  bill = access.bill(db, approver, id)
  request = bill.request
  weighing = Weighing {
    id,
    added: request.amount,
    is_waiting: request.status is :waiting,
    decision: request.status.decision(),
  }

  RequestReview {
    review: Review(db, approver, id, request, weighing, now),
    explanation: request.status.explanation(),
    before_canceling: if request.status is :canceled(approval, _) {
      Summary(db, id, Request { ..request, status: :approved(approval) })
    } else {
      none
    },
    may_cancel: request.status is :approved(_)
      and access.may_take_back(approver, request)
      and not bill.has_accepted_or_waiting(),
    invoicing: Invoicing(db, approver, bill),
  }
}

pub data InvoiceReview {
  review: Review,
  invoice: ShownInvoice,
  lapsed: Money,  // the request's cost that had left the period, which is part of the tally
}

export query one_invoice(user: User, db: State, now: Now, id: Text) -> InvoiceReview {
  claim if succeeds
      and db.invoice(id) is some(billed)
      and billed.status is :waiting
      and db.request(billed.request_id) is some(asked) {
    result.lapsed == overruns.lapsed_for(db, billed, asked, now)
      and result.review.is_current(db, asked, billed.excess + result.lapsed, now)
      and result.review.lists_lookalikes(db, asked, now)
  }

  claim if succeeds
      and db.invoice(id)?.status
        is some(:accepted(some(made)) | :rejected(made, _) | :voided(some(made), _)) {
    result.lapsed == made.lapsed and result.review.is_as_saved(made.decision)
  }

  claim if succeeds {
    result.invoice.excess.units == rolling.excess_of(db, id)
      and result.review.adds_up(db, id, result.invoice.excess + result.lapsed)
  }

  claim if succeeds and db.invoice(id) is some(billed) {
    result.review.has_just_its_notes(db, user.id, billed.request_id)
  }

  approver = access.approver(user)
  invoice = access.any_invoice(db, approver, id)
  bill = access.bill(db, approver, invoice.request_id)
  (is_waiting, ruling) = (invoice.status is :waiting, invoice.status.ruling())
  lapsed = if is_waiting { bill.lapsed(now - db.policy.period()) } else { ruling?.lapsed else 0 }
  weighing = Weighing { id, added: invoice.excess + lapsed, is_waiting, decision: ruling?.decision }
  InvoiceReview {
    review: Review(db, approver, invoice.request_id, bill.request, weighing, now),
    invoice: ShownInvoice(db, id, invoice),
    lapsed,
  }
}

// The request or invoice that a screen is about. `added` is what it's weighed at on top of the
// rolling total.
data Weighing { id: Text, added: Money, is_waiting: Bool, decision: Decision? }

fn Review.new(
  db: State,
  approver: Approver,
  request_id: Str,
  request: Request,
  weighing: Weighing,
  now: Moment,
) -> Review {
  Weighing { id, added, is_waiting, decision } = weighing
  tally = if is_waiting {
    case = deciding.weigh(db, approver, id, request, added, now)
    some(tally_now(db, approver, case, rolling.scope_of(db, request, now)))
  } else {
    decision.map(made => tally_when_decided(db, approver, id, added, made))
  }

  referral = if is_waiting {
    deciding.referral_of(db, approver, request, added, now)
  } else {
    Referral {}
  }

  is_over_limit = tally?.case.is_over_limit() else false
  with_lookalikes = tally_with_lookalikes(db, approver, request, tally?.case, referral, now)
  earlier_notes = look_up_notes(db, approver, request_id, tally, with_lookalikes)
  Review {
    request: Summary(db, request_id, request),
    tally,
    lookalikes: suppliers.lookalikes(db, approver, request.supplier_key),
    referral,
    with_lookalikes,
    obstacle: access.obstacle(approver.id, approver.rank, request, is_over_limit, referral),
    notes: notes.on_request(db, approver, request_id),
    earlier_notes,
  }
}

// This isn't part of `one`, since a query that takes `db` can't read the accounts.
export query is_asker_disabled(call: http.Request, user: User, id: Text) -> Bool {
  approver = access.approver(user)
  asker_id = database.read(call, db => access.any_request(db, approver, id).asker_id)
  database.members().get(asker_id)?.disabled == true
}

fn tally_now(db: State, approver: Approver, case: Case, scope: Scope) -> Tally {
  claim if succeeds {
    result.case == case
      and result.period_days == db.policy.period_days
      and result.lists(db, scope)
      and result.cents_listed() == rolling.cents_in(db, scope)
      and result.has_true_lines(db)
  }

  counted = look_up(db, approver, access.counted_ids(db, approver, scope))
  excesses = look_up_excesses(db, approver, access.counted_invoice_ids(db, approver, scope))
  Tally { case, period_days: db.policy.period_days, counted, excesses }
}

// Returns none unless the lookalikes add something to `own`, and the sum is over the limit.
fn tally_with_lookalikes(
  db: State,
  approver: Approver,
  request: Request,
  own: Case?,
  referral: Referral,
  now: Moment,
) -> Tally? {
  claim if succeeds and result is some(alike) {
    alike.cents_listed()
      == rolling.cents_in(db, rolling.scope_with_lookalikes(db, request, now))
        - rolling.cents_in(db, rolling.scope_of(db, request, now))
  }

  claim if succeeds {
    match (own, referral.with_lookalikes) {
      (some(weighed), some(sum)) if sum != weighed.total => result is some(alike)
        and alike.case.total == sum
        and alike.lists(db, rolling.scope_of_lookalikes(db, request, now))
        and alike.has_true_lines(db)
      else => result is none
    }
  }

  (case, total) = (try own, try referral.with_lookalikes)
  if total == case.total { return none }
  others = rolling.scope_of_lookalikes(db, request, now)
  proof rolling.lookalikes_add_up(
    db,
    request,
    now,
    rolling.scope_with_lookalikes(db, request, now),
    rolling.scope_of(db, request, now),
    others,
  )
  tally_now(db, approver, Case { ..case, total }, others)
}

fn tally_when_decided(
  db: State,
  approver: Approver,
  id: Str,
  added: Money,
  decision: Decision,
) -> Tally {
  counted = look_up(db, approver, decision.counted_ids.value)
  excesses = look_up_excesses(db, approver, decision.counted_invoice_ids.value)
  total = counted.sum(it => it.amount) + excesses.sum(it => it.invoice.excess) + added
  Tally {
    case: Case { id, total, limit: decision.policy.limit },
    period_days: decision.policy.period_days,
    counted,
    excesses,
  }
}

fn look_up(db: State, approver: Approver, ids: [Text]) -> List<Summary> {
  claim if succeeds {
    result.map(it => it.id) == ids and result.all(it => has_its_amount(db, it))
  }

  claim if succeeds {
    result.sum(it => it.amount.units) == ids.sum(id => rolling.cents_of(db, id))
  }

  ids.map(id => summary_of(db, approver, id))
}

fn look_up_excesses(db: State, approver: Approver, ids: [Text]) -> List<CountedExcess> {
  claim if succeeds {
    result.map(it => it.invoice.id) == ids and result.all(it => it.is_true(db))
  }

  claim if succeeds {
    result.sum(it => it.invoice.excess.units) == ids.sum(id => rolling.excess_of(db, id))
  }

  ids.map(id => {
    invoice = access.any_invoice(db, approver, id)
    CountedExcess {
      invoice: ShownInvoice(db, id, invoice),
      request: summary_of(db, approver, invoice.request_id),
    }
  })
}

fn summary_of(db: State, approver: Approver, id: Str) -> Summary {
  claim if succeeds { result.id == id and has_its_amount(db, result) }

  Summary(db, id, access.any_request(db, approver, id))
}

// This leaves out the screen's own request, whose notes are shown apart.
fn look_up_notes(
  db: State,
  approver: Approver,
  request_id: Str,
  own: Tally?,
  alike: Tally?,
) -> EarlierNotes {
  claim are_earlier_notes(db, approver.id, request_id, own, alike, result)

  var found = Map<Text, List<ShownNote>>()
  ids = requests_in(own) + requests_in(alike)
  for at, id in ids {
    invariant every other: Text {
      found.has(other)
        == (ids[..at].has(other) and other != request_id and may_read_notes(db, approver.id, other))
    }

    if id == request_id or found.has(id) { continue }
    if notes.on_request(db, approver, id) is some(written) { found[id] = written }
  }

  found
}

// The id of each line's request.
fn requests_in(tally: Tally?) -> List<Text> {
  claim every id: Text { result.has(id) == has_line_for(tally, id) }

  shown = tally else return []
  shown.counted.map(it => it.id) + shown.excesses.map(it => it.request.id)
}

// ## Words for claims

// What's waiting is shown with just what counts toward its total now, and just the other reasons
// that it needs a director.
spec fn Review.is_current(self, db: State, asked: Request, added: Money, now: Moment) -> Bool {
  @tally is some(shown)
    and shown.is_under(db.policy)
    and shown.lists(db, rolling.scope_of(db, asked, now))
    and @referral.is_for(db, asked, added, now)
}

// What's been decided is shown with what was saved with the decision.
spec fn Review.is_as_saved(self, made: Decision) -> Bool {
  @tally is some(shown)
    and shown.is_under(made.policy)
    and shown.ids() == made.counted_ids.value
    and shown.invoice_ids() == made.counted_invoice_ids.value
}

// Each line has its own amount, and those and `added` make the total.
spec fn Review.adds_up(self, db: State, id: Str, added: Money) -> Bool {
  shown = @tally else return true
  shown.case.id == id and shown.adds_up_with(added) and shown.has_true_lines(db)
}

// If the lookalikes add to a sum that's over the limit, it comes with just what counts in their
// totals, and that and the request's own total add up to it.
spec fn Review.lists_lookalikes(self, db: State, asked: Request, now: Moment) -> Bool {
  (some(case), some(sum)) =
    (@tally?.case, @referral.with_lookalikes) else return @with_lookalikes is none
  alike = @with_lookalikes else return sum == case.total
  alike.case.total == sum
    and alike.lists(db, rolling.scope_of_lookalikes(db, asked, now))
    and alike.adds_up_with(case.total)
    and alike.has_true_lines(db)
}

// Nobody is shown the notes on a request of their own. Any other comes with just its notes.
spec fn Review.has_just_its_notes(self, db: State, user_id: Str, request_id: Text) -> Bool {
  (@notes is none) == (db.request(request_id)?.asker_id == user_id)
    and are_earlier_notes(db, user_id, request_id, @tally, @with_lookalikes, @earlier_notes)
    and if @notes is some(written) { has_each_note_once(db, request_id, written) }
}

spec fn Tally.ids(self) -> [Text] { @counted.map(it => it.id) }
spec fn Tally.invoice_ids(self) -> [Text] { @excesses.map(it => it.invoice.id) }

spec fn Tally.is_under(self, policy: Policy) -> Bool {
  @case.limit == policy.limit and @period_days == policy.period_days
}

// Whether it lists all that counts in the scope now, each once, and nothing else.
spec fn Tally.lists(self, db: State, scope: Scope) -> Bool {
  rolling.are_counted(db, scope, @ids()) and rolling.are_counted_invoices(db, scope, @invoice_ids())
}

spec fn Tally.cents_listed(self) -> Int {
  @counted.sum(it => it.amount.units) + @excesses.sum(it => it.invoice.excess.units)
}

spec fn Tally.adds_up_with(self, amount: Money) -> Bool {
  @case.total.units == @cents_listed() + amount.units
}

spec fn Tally.has_true_lines(self, db: State) -> Bool {
  @counted.all(it => has_its_amount(db, it)) and @excesses.all(it => it.is_true(db))
}

spec fn has_its_amount(db: State, request: Summary) -> Bool {
  request.amount.units == rolling.cents_of(db, request.id)
}

spec fn CountedExcess.is_true(self, db: State) -> Bool {
  @invoice.excess.units == rolling.excess_of(db, @invoice.id)
    and db.invoice(@invoice.id)?.request_id == @request.id
    and has_its_amount(db, @request)
}

spec fn has_line_for(tally: Tally?, request_id: Str) -> Bool {
  shown = tally else return false
  shown.counted.any(it => it.id == request_id)
    or shown.excesses.any(it => it.request.id == request_id)
}

// Whether these are the notes of just the requests that have a line, apart from the screen's own
// request and the reader's.
spec fn are_earlier_notes(
  db: State,
  user_id: Str,
  request_id: Str,
  own: Tally?,
  alike: Tally?,
  shown: EarlierNotes,
) -> Bool {
  has_their_ids = every id: Text {
    is_listed = has_line_for(own, id) or has_line_for(alike, id)
    shown.has(id) == (is_listed and id != request_id and may_read_notes(db, user_id, id))
  }

  has_their_ids and every id, written in shown { has_each_note_once(db, id, written) }
}

spec fn may_read_notes(db: State, user_id: Str, request_id: Str) -> Bool {
  db.request(request_id) is some(asked) and asked.asker_id != user_id
}

spec fn has_each_note_once(db: State, request_id: Text, shown: [ShownNote]) -> Bool {
  notes.are_notes_on(db, request_id, shown) and shown.size == db.notes.count_in(:under(request_id))
}
