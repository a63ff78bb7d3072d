import ../share/money { Amount }
import ./helpers { sample_request, sample_time }
import ./invoice { InvoiceStatus, Ruling }
import ./policy { first_policy }
import ./request { Decision, Status }

const now = sample_time
const thirty_days = 720h

fn decided(ago: Duration) -> Decision {
  Decision { decider_id: "bea", at: now - ago, policy: first_policy, counted_ids: Frozen.of([]) }
}

fn sample(
  amount: Amount,
  status: Status,
  department_id: Str = "design",
  supplier_key: Str = "acme",
) -> Request {
  asked_at = now - thirty_days * 2
  Request { ..sample_request(amount), department_id, supplier_key, asked_at, status }
}

// Each amount is a power of two, so that no two mistakes can cancel out.
test "only the department's recent approvals with the supplier count" {
  requests = [
    sample(1, :approved(decided(0s))),
    sample(2, :approved(decided(thirty_days - 1ms))),
    sample(4, :approved(decided(-9_000h))),  // The clock has been set back since.
    sample(8, :approved(decided(thirty_days))),
    sample(16, :waiting),
    sample(32, :refused(decided(1h))),
    sample(64, :withdrawn(now)),
    sample(128, :approved(decided(1h)), department_id: "design 2"),
    sample(256, :approved(decided(1h)), supplier_key: "acme2"),
    sample(512, :approved(decided(0s))),
  ]

  var db = State {}
  scope = scope_of(db, requests[4], now)
  expect total(db, scope) == 0

  for i, request in requests { db.requests.put("{i}", request.sealed()) }
  expect total(db, scope) == 519
  expect counted_ids(db, scope) == ["1", "0", "9", "2"]
}

fn ruled(ago: Duration) -> Ruling { Ruling { decision: decided(ago), lapsed: 9_000 } }

fn overrun(
  excess: Amount,
  status: InvoiceStatus,
  department_id: Str = "design",
  supplier_key: Str = "acme",
) -> Invoice {
  Invoice {
    request_id: "old",
    department_id,
    supplier_key,
    number: "Any",
    amount: 5_000,
    excess,
    recorder_id: "bea",
    recorded_at: now - thirty_days * 2,
    status,
  }
}

test "only the excesses that the department has lately had accepted with the supplier count" {
  var db = State {}
  request = sample(1_000, :approved(decided(thirty_days * 2)))
  db.requests.put("old", request.sealed())
  for i, invoice in [
    overrun(1, :accepted(ruled(0s))),
    overrun(2, :accepted(ruled(thirty_days - 1ms))),
    overrun(4, :accepted(ruled(-9_000h))),
    overrun(8, :accepted(ruled(thirty_days))),
    overrun(16, :waiting),
    overrun(32, :rejected(ruled(1h), "No")),
    overrun(64, :accepted(ruled(1h)), department_id: "design 2"),
    overrun(128, :accepted(ruled(1h)), supplier_key: "acme2"),
  ] {
    db.invoices.put("{i}", invoice.sealed())
  }

  scope = scope_of(db, request, now)
  expect total(db, scope) == 7
  expect counted_invoice_ids(db, scope) == ["1", "0", "2"] and counted_ids(db, scope).is_empty()
}
