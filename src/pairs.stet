// Sums by department and supplier, for Totals and the queue. This works them all out in one pass,
// where rolling.stet works out one total for one decision.
import server/private_rows { Private }
import ../share/money { Money }
import ./invoice { Invoice }
import ./request { Request }
import ./rolling { Scope }
import ./state { State, unsealed }
import ./sums
import ./suppliers
import ./waiting { waiting_overruns, waiting_requests }

// A department's id, and a supplier's main key.
pub type Pair = (Text, Text)

pub fn pair_of(db: State, request: Request) -> Pair {
  (request.department_id, suppliers.main_key(db, request.supplier_key))
}

pub fn pair_billed(db: State, invoice: Invoice) -> Pair {
  (invoice.department_id, suppliers.main_key(db, invoice.supplier_key))
}

// Each includes the excesses of overruns.
pub data Sums { approved: Money = 0, waiting: Money = 0 }

// This doesn't read what's waiting, so each `waiting` is zero.
pub fn approved_sums(db: State, since: Moment) -> Map<Pair, Sums> {
  claim has_true_approved_sums(db, result, since)

  add_up(db, rolling.approved_since(db, since), rolling.accepted_since(db, since), since)
}

pub fn approved_and_waiting_sums(db: State, since: Moment) -> Map<Pair, Sums> {
  claim has_true_approved_sums(db, result, since)
  claim every pair: Pair { waiting_in(result, pair) == total_waiting(db, pair) }
  claim every id: Text {
    if db.request(id) is some(request)
        and (request.status is :waiting or request.is_approved_after(since)) {
      result.has(pair_of(db, request))
    }
  }

  claim every id: Text {
    if db.invoice(id) is some(invoice)
        and (invoice.status is :waiting or invoice.has_excess_after(since)) {
      result.has(pair_billed(db, invoice))
    }
  }

  (requests, overruns) = (current_requests(db, since), current_overruns(db, since))
  prove every pair: Pair {
    requests.values().sum(stored => cents_waiting(db, pair, stored))
        + overruns.values().sum(stored => excess_waiting(db, pair, stored))
      == total_waiting(db, pair)
  } by {
    sums.sum_of_rows(db.requests, requests, stored => cents_waiting(db, pair, stored))
    sums.sum_of_rows(db.invoices, overruns, stored => excess_waiting(db, pair, stored))
  }

  add_up(db, requests, overruns, since)
}

// The requests that were approved after `since` or are still waiting, by id.
fn current_requests(db: State, since: Moment) -> Map<Text, Private<Request>> {
  claim every id: Text {
    if result.has(id) { identical(result.get(id), db.requests.row(id)) }
  }

  claim every id: Text {
    if db.request(id) is some(request)
        and (request.status is :waiting or request.is_approved_after(since)) {
      result.has(id)
    }
  }

  var found = rolling.approved_since(db, since)
  for id, stored in waiting_requests(db) { found[id] = stored }
  found
}

// The overruns that were accepted after `since` or are still waiting, by id.
fn current_overruns(db: State, since: Moment) -> Map<Text, Private<Invoice>> {
  claim every id: Text {
    if result.has(id) { identical(result.get(id), db.invoices.row(id)) }
  }

  claim every id: Text {
    if db.invoice(id) is some(invoice)
        and (invoice.status is :waiting or invoice.has_excess_after(since)) {
      result.has(id)
    }
  }

  var found = rolling.accepted_since(db, since)
  for id, stored in waiting_overruns(db) { found[id] = stored }
  found
}

fn add_up(
  db: State,
  requests: Map<Text, Private<Request>>,
  overruns: Map<Text, Private<Invoice>>,
  since: Moment,
) -> Map<Pair, Sums> {
  proved require include_all_that_count(db, requests, overruns, since)
  claim has_true_approved_sums(db, result, since)
  claim are_sums_of(db, result, requests.values(), overruns.values(), since)
  claim every stored in requests.values() { result.has(pair_of(db, unsealed(stored))) }
  claim every stored in overruns.values() { result.has(pair_billed(db, unsealed(stored))) }

  prove every pair: Pair {
    requests.values().sum(stored => cents_approved(db, pair, since, stored))
        + overruns.values().sum(stored => excess_accepted(db, pair, since, stored))
      == total_approved(db, pair, since)
  } by {
    sums.sum_of_rows(db.requests, requests, stored => cents_approved(db, pair, since, stored))
    sums.sum_of_rows(db.invoices, overruns, stored => excess_accepted(db, pair, since, stored))
  }

  prove every pair: Pair {
    requests.values().sum(stored => cents_alike(db, pair, since, stored))
        + overruns.values().sum(stored => excess_alike(db, pair, since, stored))
      == total_alike(db, pair, since)
  } by {
    sums.sum_of_rows(db.requests, requests, stored => cents_alike(db, pair, since, stored))
    sums.sum_of_rows(db.invoices, overruns, stored => excess_alike(db, pair, since, stored))
  }

  var found = Map<Pair, Sums>()
  (asked, billed) = (requests.values(), overruns.values())
  for at, stored in asked {
    invariant are_sums_of(db, found, asked[..at], [], since)

    request = unsealed(stored)
    edit sum = found.get_or_insert(pair_of(db, request), Sums {})
    if request.status is :waiting { sum.waiting += request.amount }
    if request.is_approved_after(since) { sum.approved += request.amount }
  }

  for at, stored in billed {
    invariant are_sums_of(db, found, asked, billed[..at], since)

    invoice = unsealed(stored)
    edit sum = found.get_or_insert(pair_billed(db, invoice), Sums {})
    if invoice.status is :waiting { sum.waiting += invoice.excess }
    if invoice.has_excess_after(since) { sum.approved += invoice.excess }
  }

  found
}

// ## What the sums should be

spec fn approved_in(found: Map<Pair, Sums>, pair: Pair) -> Int {
  found.get(pair)?.approved.units else 0
}

spec fn waiting_in(found: Map<Pair, Sums>, pair: Pair) -> Int {
  found.get(pair)?.waiting.units else 0
}

// Whether each pair's approved sum is right, both alone and together with its lookalikes'.
spec fn has_true_approved_sums(db: State, found: Map<Pair, Sums>, since: Moment) -> Bool {
  every pair: Pair {
    approved_in(found, pair) == total_approved(db, pair, since)
      and alike_among(db, found, pair) == total_alike(db, pair, since)
  }
}

// Whether these are the sums of just these rows.
spec fn are_sums_of(
  db: State,
  found: Map<Pair, Sums>,
  requests: [Private<Request>],
  overruns: [Private<Invoice>],
  since: Moment,
) -> Bool {
  every pair: Pair {
    approved_in(found, pair)
        == requests.sum(stored => cents_approved(db, pair, since, stored))
          + overruns.sum(stored => excess_accepted(db, pair, since, stored))
      and waiting_in(found, pair)
        == requests.sum(stored => cents_waiting(db, pair, stored))
          + overruns.sum(stored => excess_waiting(db, pair, stored))
      and alike_among(db, found, pair)
        == requests.sum(stored => cents_alike(db, pair, since, stored))
          + overruns.sum(stored => excess_alike(db, pair, since, stored))
  }
}

// Whether these are saved rows, and all that were approved or accepted after `since` are among
// them.
spec fn include_all_that_count(
  db: State,
  requests: Map<Text, Private<Request>>,
  overruns: Map<Text, Private<Invoice>>,
  since: Moment,
) -> Bool {
  every id: Text {
    (if requests.has(id) { identical(requests.get(id), db.requests.row(id)) })
      and (if overruns.has(id) { identical(overruns.get(id), db.invoices.row(id)) })
      and (if db.request(id) is some(it) and it.is_approved_after(since) { requests.has(id) })
      and (if db.invoice(id) is some(it) and it.has_excess_after(since) { overruns.has(id) })
  }
}

spec fn cents_approved(db: State, pair: Pair, since: Moment, stored: Private<Request>) -> Int {
  request = unsealed(stored)
  if pair_of(db, request) == pair and request.is_approved_after(since) {
    request.amount.units
  } else {
    0
  }
}

spec fn cents_waiting(db: State, pair: Pair, stored: Private<Request>) -> Int {
  request = unsealed(stored)
  if pair_of(db, request) == pair and request.status is :waiting { request.amount.units } else { 0 }
}

spec fn excess_accepted(db: State, pair: Pair, since: Moment, stored: Private<Invoice>) -> Int {
  invoice = unsealed(stored)
  if pair_billed(db, invoice) == pair and invoice.has_excess_after(since) {
    invoice.excess.units
  } else {
    0
  }
}

spec fn excess_waiting(db: State, pair: Pair, stored: Private<Invoice>) -> Int {
  invoice = unsealed(stored)
  if pair_billed(db, invoice) == pair and invoice.status is :waiting {
    invoice.excess.units
  } else {
    0
  }
}

pub spec fn total_approved(db: State, pair: Pair, since: Moment) -> Int {
  db.requests.sum(stored => cents_approved(db, pair, since, stored))
    + db.invoices.sum(stored => excess_accepted(db, pair, since, stored))
}

pub spec fn total_waiting(db: State, pair: Pair) -> Int {
  db.requests.sum(stored => cents_waiting(db, pair, stored))
    + db.invoices.sum(stored => excess_waiting(db, pair, stored))
}

// A pair's approved sum is the very total that a request would be weighed against.
pub proof fn matches_rolling_total(db: State, asked: Request, now: Moment, scope: Scope) {
  require scope.is_for(db, asked, now)
  claim total_approved(db, pair_of(db, asked), scope.since) == rolling.cents_in(db, scope)

  spec pair = pair_of(db, asked)
  spec since = scope.since
  sums.same_sums(
    db.requests,
    stored => cents_approved(db, pair, since, stored),
    stored => rolling.cents_added(scope, stored),
  )
  sums.same_sums(
    db.invoices,
    stored => excess_accepted(db, pair, since, stored),
    stored => rolling.excess_added(scope, stored),
  )
}

// ## The same, together with the lookalikes

pub spec fn cents_if_alike(db: State, own: Pair, other: Pair, amount: Money) -> Int {
  is_alike = other.1 == own.1 or suppliers.is_warned_of(db, own.1, other.1)
  if other.0 == own.0 and is_alike { amount.units } else { 0 }
}

spec fn cents_alike(db: State, pair: Pair, since: Moment, stored: Private<Request>) -> Int {
  request = unsealed(stored)
  if not request.is_approved_after(since) { return 0 }
  cents_if_alike(db, pair, pair_of(db, request), request.amount)
}

spec fn excess_alike(db: State, pair: Pair, since: Moment, stored: Private<Invoice>) -> Int {
  invoice = unsealed(stored)
  if not invoice.has_excess_after(since) { return 0 }
  cents_if_alike(db, pair, pair_billed(db, invoice), invoice.excess)
}

pub spec fn alike_among(db: State, found: Map<Pair, Sums>, pair: Pair) -> Int {
  found.entry_list().sum(it => cents_if_alike(db, pair, it.key, it.value.approved))
}

spec fn total_alike(db: State, pair: Pair, since: Moment) -> Int {
  db.requests.sum(stored => cents_alike(db, pair, since, stored))
    + db.invoices.sum(stored => excess_alike(db, pair, since, stored))
}

pub proof fn matches_sum_with_lookalikes(db: State, asked: Request, now: Moment, scope: Scope) {
  require scope.is_with_lookalikes(db, asked, now)
  claim total_alike(db, pair_of(db, asked), scope.since) == rolling.cents_in(db, scope)

  spec pair = pair_of(db, asked)
  spec since = scope.since
  sums.same_sums(
    db.requests,
    stored => cents_alike(db, pair, since, stored),
    stored => rolling.cents_added(scope, stored),
  )
  sums.same_sums(
    db.invoices,
    stored => excess_alike(db, pair, since, stored),
    stored => rolling.excess_added(scope, stored),
  )
}
