// The rolling total: what one department has had approved with one supplier during the period, and
// the excesses that it has had accepted. It's added up from the requests and the invoices each
// time, so there's no saved figure to fall out of step.
import server/private_rows { Private }
import ../share/money { Money }
import ./invoice { Invoice }
import ./request { Request }
import ./state { State, unsealed }
import ./sums
import ./suppliers

// Which requests and invoices are added together.
pub data Scope { department_id: Text, supplier_keys: List<Text>, since: Moment }

// Whether this takes in the request's department, all of its supplier's names, and the period.
pub spec fn Scope.is_for(self, db: State, request: Request, now: Moment) -> Bool {
  @department_id == request.department_id
    and @since == now - 24h * db.policy.period_days
    and every key: Text {
      @supplier_keys.has(key)
        == (suppliers.main_key(db, key) == suppliers.main_key(db, request.supplier_key))
    }
}

// The scope of the total that `request` would join if it were approved now.
pub fn scope_of(db: State, request: Request, now: Moment) -> Scope {
  claim result.is_for(db, request, now)

  var supplier_keys = suppliers.all_keys(db, request.supplier_key)
  main_key = suppliers.main_key(db, request.supplier_key)
  if not db.suppliers.has(main_key) { supplier_keys.push(main_key) }
  Scope { department_id: request.department_id, supplier_keys, since: now - db.policy.period() }
}

// Whether this takes in the request's own scope, and every supplier that it's warned of.
pub spec fn Scope.is_with_lookalikes(self, db: State, request: Request, now: Moment) -> Bool {
  own_key = suppliers.main_key(db, request.supplier_key)
  @department_id == request.department_id
    and @since == now - 24h * db.policy.period_days
    and every key: Text {
      @supplier_keys.has(key)
        == (suppliers.main_key(db, key) == own_key
          or suppliers.is_warned_of(db, own_key, suppliers.main_key(db, key)))
    }
}

pub fn scope_with_lookalikes(db: State, request: Request, now: Moment) -> Scope {
  claim result.is_with_lookalikes(db, request, now)

  (own, others) = (scope_of(db, request, now), scope_of_lookalikes(db, request, now))
  Scope { ..own, supplier_keys: own.supplier_keys + others.supplier_keys }
}

// Whether this takes in just the suppliers that the request is warned of, and not its own.
pub spec fn Scope.is_of_lookalikes(self, db: State, request: Request, now: Moment) -> Bool {
  own_key = suppliers.main_key(db, request.supplier_key)
  @department_id == request.department_id
    and @since == now - 24h * db.policy.period_days
    and every key: Text {
      @supplier_keys.has(key) == suppliers.is_warned_of(db, own_key, suppliers.main_key(db, key))
    }
}

pub fn scope_of_lookalikes(db: State, request: Request, now: Moment) -> Scope {
  claim result.is_of_lookalikes(db, request, now)

  alike = suppliers.lookalike_keys(db, request.supplier_key)
  supplier_keys = alike.flat_map(key => suppliers.all_keys(db, key))
  prove every key: Text {
    supplier_keys.has(key) == alike.has(suppliers.main_key(db, key))
  }

  Scope { department_id: request.department_id, supplier_keys, since: now - db.policy.period() }
}

// A scope has no end, so an approval still counts if the server's clock is set back.
pub fn Scope.counts(self, request: Request) -> Bool {
  // Waiting, refused, withdrawn and canceled requests never count.
  claim if request.status is not :approved(_) { not result }
  claim if request.status is :approved(approval) {
    result
      == (approval.at > @since
        and request.department_id == @department_id
        and @supplier_keys.has(request.supplier_key))
  }

  approved_at = request.approved_at() else return false
  approved_at > @since
    and request.department_id == @department_id
    and @supplier_keys.has(request.supplier_key)
}

pub fn Scope.counts_excess(self, invoice: Invoice) -> Bool {
  // Only an accepted overrun counts, and from its own acceptance.
  claim result
    == (invoice.status is :accepted(some(ruling))
      and ruling.decision.at > @since
      and invoice.department_id == @department_id
      and @supplier_keys.has(invoice.supplier_key))

  invoice.has_excess_after(@since)
    and invoice.department_id == @department_id
    and @supplier_keys.has(invoice.supplier_key)
}

// What a total is, for claims: the sum over every saved request and invoice that counts.
pub spec fn cents_in(db: State, scope: Scope) -> Int {
  approvals_in(db, scope) + excesses_in(db, scope)
}

pub spec fn approvals_in(db: State, scope: Scope) -> Int {
  db.requests.sum(stored => cents_added(scope, stored))
}

pub spec fn excesses_in(db: State, scope: Scope) -> Int {
  db.invoices.sum(stored => excess_added(scope, stored))
}

// The sum with the lookalikes is a request's own total and theirs, with nothing counted twice.
pub proof fn lookalikes_add_up(
  db: State,
  request: Request,
  now: Moment,
  whole: Scope,
  own: Scope,
  others: Scope,
) {
  require whole.is_with_lookalikes(db, request, now)
  require own.is_for(db, request, now) and others.is_of_lookalikes(db, request, now)
  claim cents_in(db, whole) == cents_in(db, own) + cents_in(db, others)

  sums.split_sum(
    db.requests,
    stored => cents_added(whole, stored),
    stored => cents_added(own, stored),
    stored => cents_added(others, stored),
  )
  sums.split_sum(
    db.invoices,
    stored => excess_added(whole, stored),
    stored => excess_added(own, stored),
    stored => excess_added(others, stored),
  )
}

pub fn total(db: State, scope: Scope) -> Money {
  // Reading only the recent ones gives the same answer as reading every request and invoice.
  claim result.units == cents_in(db, scope)

  (approved, accepted) = (approved_since(db, scope.since), accepted_since(db, scope.since))
  proof sums.sum_of_rows(db.requests, approved, stored => cents_added(scope, stored))
  proof sums.sum_of_rows(db.invoices, accepted, stored => excess_added(scope, stored))
  Money.units(
    approved.entry_list().sum(entry => cents_added(scope, entry.value))
      + accepted.entry_list().sum(entry => excess_added(scope, entry.value))
  )
}

// Whether these are the ids of all the requests that count, each once, and of no others.
pub spec fn are_counted(db: State, scope: Scope, ids: [Text]) -> Bool {
  has_no_repeats(ids) and every id: Text {
    ids.has(id) == (db.request(id) is some(request) and scope.counts(request))
  }
}

pub spec fn has_no_repeats(ids: [Text]) -> Bool {
  every i in 0..ids.size {
    every j in 0..i { ids[i] != ids[j] }
  }
}

pub spec fn cents_of(db: State, id: Str) -> Int { db.request(id)?.amount.units else 0 }

// The ids of the requests that make up the total, in the order of their approval.
pub fn counted_ids(db: State, scope: Scope) -> List<Text> {
  claim are_counted(db, scope, result)
  claim result.sum(id => cents_of(db, id)) == approvals_in(db, scope)

  counted = approved_since(db, scope.since).filter((_, stored) => scope.counts(unsealed(stored)))
  proof sums.sum_of_rows(db.requests, counted, stored => cents_added(scope, stored))
  proof sum_same(
    counted.entry_list(),
    entry => cents_of(db, entry.key),
    entry => cents_added(scope, entry.value),
  )
  counted.keys()
}

pub fn cents_added(scope: Scope, stored: Private<Request>) -> Int {
  // `total` and its claim both call this, so only this would notice a slip.
  claim result == if scope.counts(unsealed(stored)) { unsealed(stored).amount.units } else { 0 }

  request = unsealed(stored)
  if scope.counts(request) { request.amount.units } else { 0 }
}

pub fn approved_since(db: State, since: Moment) -> Map<Text, Private<Request>> {
  claim every id: Text {
    if result.has(id) { identical(result.get(id), db.requests.row(id)) }
  }

  claim every id: Text {
    if db.requests.row(id) is some(stored)
        and unsealed(stored).approved_at() is some(at)
        and at > since {
      result.has(id)
    }
  }

  db.requests.all_by(it => it.approved_at).after(since).to_map()
}

// ## The same for the excesses

pub spec fn are_counted_invoices(db: State, scope: Scope, ids: [Text]) -> Bool {
  has_no_repeats(ids) and every id: Text {
    ids.has(id) == (db.invoice(id) is some(invoice) and scope.counts_excess(invoice))
  }
}

pub spec fn excess_of(db: State, id: Str) -> Int { db.invoice(id)?.excess.units else 0 }

// In the order of their acceptance.
pub fn counted_invoice_ids(db: State, scope: Scope) -> List<Text> {
  claim are_counted_invoices(db, scope, result)
  claim result.sum(id => excess_of(db, id)) == excesses_in(db, scope)

  counted =
    accepted_since(db, scope.since).filter((_, stored) => scope.counts_excess(unsealed(stored)))
  proof sums.sum_of_rows(db.invoices, counted, stored => excess_added(scope, stored))
  proof sum_same(
    counted.entry_list(),
    entry => excess_of(db, entry.key),
    entry => excess_added(scope, entry.value),
  )
  counted.keys()
}

pub fn excess_added(scope: Scope, stored: Private<Invoice>) -> Int {
  claim result
    == if scope.counts_excess(unsealed(stored)) { unsealed(stored).excess.units } else { 0 }

  invoice = unsealed(stored)
  if scope.counts_excess(invoice) { invoice.excess.units } else { 0 }
}

pub fn accepted_since(db: State, since: Moment) -> Map<Text, Private<Invoice>> {
  claim every id: Text {
    if result.has(id) { identical(result.get(id), db.invoices.row(id)) }
  }

  claim every id: Text {
    if db.invoices.row(id) is some(stored)
        and unsealed(stored).excess_accepted_at() is some(at)
        and at > since {
      result.has(id)
    }
  }

  db.invoices.all_by(it => it.excess_accepted_at).after(since).to_map()
}
