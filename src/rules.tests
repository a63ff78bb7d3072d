// These tests break each rule on purpose. The mutations never do, so nothing else would notice if
// a rule were weakened or removed.
import server/private_rows { Private }
import server/saved_state
import ../share/money { Amount }
import ./helpers { sample_request, sample_time }
import ./invoice { InvoiceStatus, Ruling, Voiding }
import ./policy { Policy, first_policy }
import ./request { Cancellation, Decision, Request, Status }
import ./roles { Role }
import ./saved_supplier { Supplier, SupplierName }
import ./state { Note }

const now = sample_time

table role_of(user_id: Str) -> Role {
  "bea" => :buyer
  "dee" => :director
  else  => :employee
}

// Everyone works in Design, and has one waiting request, whose id is their name.
fn sample_state() -> State {
  var db = State {}
  merge_all(edit db, ["acme"], "acme")
  for id in ["ann", "bo", "bea", "dee"] {
    db.placements.put(id, "design")
    db.requests.put(id, request_by(id, 400).sealed())
  }

  db
}

fn request_by(asker_id: Str, amount: Amount) -> Request {
  Request { ..sample_request(amount), asker_id, asker_role: role_of(asker_id) }
}

fn set_status(edit db: State, id: Str, status: Status) {
  db.requests.put(id, Request { ..request_by(id, 400), status }.sealed())
}

fn signed_by(decider_id: Str, at: Moment = now) -> Decision {
  Decision { decider_id, at, policy: first_policy, counted_ids: Frozen.of([]) }
}

fn approve_all(edit db: State, ids: [Str], decider_id: Str) {
  for id in ids { set_status(edit db, id, :approved(signed_by(decider_id))) }
}

fn cancel(edit db: State, id: Str, canceler_id: Str, at: Moment = now) {
  cancellation = Cancellation { canceler_id, at, explanation: "" }
  set_status(edit db, id, :canceled(signed_by("bea"), cancellation))
}

// Returns the name of the rule that stops `user_id` from making this edit, or "" if none does.
fn broken_rule(user_id: Str, make_edit: fn(edit State), before: State = sample_state()) -> Text {
  var after = copy before, tx = saved_state.fake_tx(user_id, now, role_of(user_id).rank())
  make_edit(edit after)
  saved_state.run_rules(before, after, edit tx)
  if tx.broken_rule is some(rule) { "{rule.text()}" } else { "" }
}

test "only a director changes how the office is set up" {
  rule = "only a director changes how the office is set up"
  expect broken_rule("ann", db => db.names.put("ann", "Ann")) == ""
  expect broken_rule("dee", db => db.placements.put("ann", "sales")) == ""
  expect broken_rule("bea", db => db.names.put("ann", "Ann")) == rule
  expect broken_rule("bea", db => { db.policy.limit = 9_000 }) == rule
  expect broken_rule("bea", db => db.departments.put("1", "Sales")) == rule
  expect broken_rule(each("ann", "bea"), db => db.placements.put("ann", "sales")) == rule
}

test "people ask in their own name, for their own department" {
  rule = "people ask in their own name, for their own department"
  anns = request_by("ann", 5)
  for_sales = Request { ..anns, department_id: "sales" }
  expect broken_rule("ann", db => db.requests.put("new", anns.sealed())) == ""
  expect broken_rule("bea", db => db.requests.put("new", anns.sealed())) == rule
  expect broken_rule("ann", db => db.requests.put("new", for_sales.sealed())) == rule

  ready_made = Request { ..anns, status: :approved(signed_by("bea")) }
  expect broken_rule("ann", db => db.requests.put("new", ready_made.sealed())) == rule
}

test "nobody makes more than 100 requests in 24 hours" {
  rule = "nobody makes more than 100 requests in 24 hours"
  var before = sample_state()
  for n in 0..98 { before.requests.put("{n}", request_by("ann", 5).sealed()) }
  ago = each(-1h, 0s, 24h - 1ms, 24h)
  hundredth = Request { ..request_by("ann", 5), asked_at: now - ago, status: :withdrawn(now) }
  before.requests.put("hundredth", hundredth.sealed())
  expect broken_rule("ann", db => db.requests.put("new", request_by("ann", 5).sealed()), before)
    == if ago == 24h { "" } else { rule }

  // A desk that already has too many goes on working.
  for n in 98..200 { before.requests.put("{n}", request_by("ann", 5).sealed()) }
  expect broken_rule("bo", db => db.requests.put("new", request_by("bo", 5).sealed()), before) == ""
  expect broken_rule("ann", db => set_status(edit db, "ann", :withdrawn(now)), before) == ""
  expect broken_rule("bea", db => approve_all(edit db, ["ann"], "bea"), before) == ""
}

fn file_new(edit db: State, supplier: SupplierName, supplier_key: Str) {
  db.requests.put("new", Request { ..request_by("ann", 5), supplier, supplier_key }.sealed())
}

test "a request is filed under the supplier that was typed" {
  rule = "a request is filed under the supplier that was typed"
  var before = sample_state()
  merge_all(edit before, ["inkwell"], "inkwell")
  expect broken_rule("ann", db => file_new(edit db, "ACME Ltd", "acme"), before) == ""
  expect broken_rule("ann", db => file_new(edit db, "ACME Ltd", "inkwell"), before) == rule
  expect broken_rule("ann", db => file_new(edit db, "\u{202e}Acme", "acme"), before) == rule

  // Nobody could merge a supplier that isn't listed.
  expect broken_rule("ann", db => file_new(edit db, "Harbor", "harbor"), before) == rule
}

test "a request is never edited or deleted" {
  (rule, user_id) = ("a request is never edited or deleted", each("ann", "dee"))
  expect broken_rule(user_id, db => db.requests.remove("ann")) == rule
  expect broken_rule(user_id, db => db.requests.put("ann", request_by("ann", 401).sealed())) == rule
}

test "only its asker withdraws a request" {
  rule = "only its asker withdraws a request"
  expect broken_rule("ann", db => set_status(edit db, "ann", :withdrawn(now))) == ""
  expect broken_rule(each("bo", "bea", "dee"), db => set_status(edit db, "ann", :withdrawn(now)))
    == rule
}

test "a request is settled once, unless a director cancels its approval" {
  rule = "a request is settled once, unless a director cancels its approval"
  var before = sample_state()
  set_status(edit before, "ann", :withdrawn(now))
  expect broken_rule("ann", db => set_status(edit db, "ann", :waiting), before) == rule
  expect broken_rule("dee", db => approve_all(edit db, ["ann"], "dee"), before) == rule
  expect broken_rule("dee", db => cancel(edit db, "ann", "dee"), before) == rule

  approve_all(edit before, ["bo", "dee"], "bea")
  expect broken_rule("dee", db => cancel(edit db, "bo", "dee"), before) == ""
  expect broken_rule("dee", db => cancel(edit db, "dee", "dee"), before) == rule
  expect broken_rule("bea", db => cancel(edit db, "bo", "bea"), before) == rule
  expect broken_rule("bo", db => set_status(edit db, "bo", :withdrawn(now)), before) == rule
}

test "a decision is signed and dated by an approver who didn't ask" {
  rule = "a decision is signed and dated by an approver who didn't ask"
  approver = each("bea", "dee")
  expect broken_rule(approver, db => approve_all(edit db, ["ann"], approver)) == ""
  expect broken_rule(approver, db => approve_all(edit db, [approver], approver)) == rule
  expect broken_rule(approver, db => approve_all(edit db, ["ann"], "bo")) == rule
  expect broken_rule("bo", db => approve_all(edit db, ["ann"], "bo")) == rule
  expect broken_rule("bo", db => set_status(edit db, "ann", :refused(signed_by("bo")))) == rule

  backdated = signed_by(approver, now - 9_000h)
  expect broken_rule(approver, db => set_status(edit db, "ann", :approved(backdated))) == rule
}

test "a request is dated when it's made, withdrawn or canceled" {
  at = each(now - 1ms, now, now + 1ms)
  rule = if at == now { "" } else { "a request is dated when it's made, withdrawn or canceled" }
  made = Request { ..request_by("ann", 5), asked_at: at }
  expect broken_rule("ann", db => db.requests.put("new", made.sealed())) == rule
  expect broken_rule("ann", db => set_status(edit db, "ann", :withdrawn(at))) == rule

  var before = sample_state()
  approve_all(edit before, ["bo"], "bea")
  expect broken_rule("dee", db => cancel(edit db, "bo", "dee", at), before) == rule
}

test "a buyer never takes a total over the limit" {
  rule = "a buyer never takes a total over the limit"
  expect broken_rule("bea", db => approve_all(edit db, ["ann", "bo"], "bea")) == ""
  expect broken_rule("bea", db => approve_all(edit db, ["ann", "bo", "dee"], "bea")) == rule
  expect broken_rule("dee", db => approve_all(edit db, ["ann", "bo", "bea"], "dee")) == ""

  var before = sample_state()
  approve_all(edit before, ["bo", "bea"], "dee")
  expect broken_rule("bea", db => approve_all(edit db, ["ann"], "bea"), before) == rule
}

fn refuse_after_bo(edit db: State, id: Str, decider_id: Str) {
  refusal = Decision { ..signed_by(decider_id), policy: db.policy, counted_ids: Frozen.of(["bo"]) }
  set_status(edit db, id, :refused(refusal))
}

test "a buyer never refuses what's over the limit" {
  var before = sample_state()
  approve_all(edit before, ["bo"], "dee")
  before.policy.limit = 800
  expect broken_rule("bea", db => refuse_after_bo(edit db, "ann", "bea"), before) == ""

  before.policy.limit = 799.99
  expect broken_rule("dee", db => refuse_after_bo(edit db, "ann", "dee"), before) == ""
  expect broken_rule("bea", db => refuse_after_bo(edit db, "ann", "bea"), before)
    == "a buyer never refuses what's over the limit"
}

test "a buyer never decides what's over the limit with its lookalikes" {
  rule = "a buyer never decides what's over the limit with its lookalikes"
  typo = Request { ..request_by("bo", 400), supplier: "Acne", supplier_key: "acne" }
  approved = Request { ..typo, status: :approved(signed_by("bea")) }
  var before = sample_state()
  merge_all(edit before, ["acne"], "acne")
  before.requests.put("typo", approved.sealed())
  status = each(Status.approved(signed_by("bea")), Status.refused(signed_by("bea")))
  expect broken_rule("bea", db => set_status(edit db, "ann", status), before) == ""

  before.requests.put("second typo", typo.sealed())
  both_at_once = broken_rule("bea", db => {
    db.requests.put("second typo", approved.sealed())
    approve_all(edit db, ["ann"], "bea")
  }, before)

  expect both_at_once == rule

  before.requests.put("second typo", approved.sealed())
  expect broken_rule("bea", db => set_status(edit db, "ann", status), before) == rule
  expect broken_rule("dee", db => approve_all(edit db, ["ann"], "dee"), before) == ""
}

type Loosening = higher_limit | shorter_period | other_department | no_department

fn loosen(edit db: State, way: Loosening, recorded_at: Moment?) {
  match way {
    :higher_limit => db.policy = Policy { limit: 1_000.01, period_days: 90 }
    :shorter_period => db.policy = Policy { limit: 5, period_days: 29 }
    :other_department => db.placements.put("dee", "sales")
    :no_department => db.placements.remove("dee")
  }

  if recorded_at is some(at) { db.loosened_at.put("dee", at) }
}

test "each loosening of the rules is recorded against whoever made it" {
  rule = "each loosening of the rules is recorded against whoever made it"
  way = each(Loosening.all)
  var before = sample_state()
  expect broken_rule("dee", db => loosen(edit db, way, none), before) == rule

  before.loosened_at.put("dee", now - 1h)
  expect broken_rule("dee", db => loosen(edit db, way, now), before) == ""
  for at in [none, some(now - 1ms), some(now + 1ms)] {
    expect broken_rule("dee", db => loosen(edit db, way, at), before) == rule
  }

  expect broken_rule("dee", db => db.loosened_at.remove("dee"), before) == rule
  expect broken_rule("dee", db => db.loosened_at.put(each("ann", "dee"), now), before) == rule

  // The clock has been set back since.
  before.loosened_at.put("dee", now + 1h)
  expect broken_rule("dee", db => loosen(edit db, way, none), before) == ""
  expect broken_rule("dee", db => loosen(edit db, way, now), before) == rule
}

test "a buyer never decides for someone who has loosened the rules in the last 30 days" {
  rule = "a buyer never decides for someone who has loosened the rules in the last 30 days"
  ago = each(-1h, 0s, 720h - 1ms, 720h)
  var before = sample_state()
  before.loosened_at.put("ann", now - ago)
  status = each(Status.approved(signed_by("bea")), Status.refused(signed_by("bea")))
  expect broken_rule("bea", db => set_status(edit db, "ann", status), before)
    == if ago == 720h { "" } else { rule }
  expect broken_rule("bea", db => approve_all(edit db, ["bo"], "bea"), before) == ""
  expect broken_rule("dee", db => approve_all(edit db, ["ann"], "dee"), before) == ""
  expect broken_rule("ann", db => set_status(edit db, "ann", :withdrawn(now)), before) == ""
}

test "a decision records what it was weighed against" {
  var before = sample_state()
  approve_all(edit before, ["bo"], "dee")
  true_record = Decision { ..signed_by("dee"), counted_ids: Frozen.of(["bo"]) }
  record = each(
    true_record,
    Decision { ..true_record, counted_ids: Frozen.of([]) },
    Decision { ..true_record, counted_ids: Frozen.of(["bea"]) },
    Decision { ..true_record, counted_ids: Frozen.of(["bo", "bo"]) },
    Decision { ..true_record, counted_ids: Frozen.of(["bo", "ann"]) },
    Decision { ..true_record, counted_invoice_ids: Frozen.of(["1"]) },
    Decision { ..true_record, policy: Policy { ..first_policy, limit: 999 } },
    Decision { ..true_record, policy: Policy { ..first_policy, period_days: 31 } },
  )

  status = each(Status.approved(record), Status.refused(record))
  rule = if record == true_record { "" } else { "a decision records what it was weighed against" }
  expect broken_rule("dee", db => set_status(edit db, "ann", status), before) == rule
}

fn note_by(author_id: Str, written_at: Moment = now) -> Private<Note> {
  Private(author_id, Note { author_id, text: "Fine", written_at })
}

test "a note is signed and dated by an approver who didn't ask, and never changes" {
  rule = "a note is signed and dated by an approver who didn't ask, and never changes"
  var before = sample_state()
  before.notes.put(("ann", "1"), note_by("bea"))
  expect broken_rule("bea", db => db.notes.put(("ann", "2"), note_by("bea")), before) == ""
  expect broken_rule("bea", db => db.notes.put(("ann", "2"), note_by("dee")), before) == rule
  expect broken_rule("bo", db => db.notes.put(("ann", "2"), note_by("bo")), before) == rule
  expect broken_rule("dee", db => db.notes.put(("ann", "1"), note_by("dee")), before) == rule
  expect broken_rule("bea", db => db.notes.remove(("ann", "1")), before) == rule
  expect broken_rule("bea", db => db.notes.put(("ann", "2"), note_by("bea", now - 1ms))) == rule
  expect broken_rule("bea", db => db.notes.put(("missing", "2"), note_by("bea"))) == rule

  asker = each("bea", "dee")
  expect broken_rule(asker, db => db.notes.put((asker, "2"), note_by(asker))) == rule
}

fn merge_all(edit db: State, keys: [Str], main_key: Str) {
  for key in keys {
    db.suppliers.put(key, Supplier { name: "Any", main_key, added_at: now })
  }
}

test "only a director separates merged suppliers" {
  rule = "only a director separates merged suppliers"
  var before = sample_state()
  merge_all(edit before, ["x", "y"], "x")
  expect broken_rule("bea", db => merge_all(edit db, ["x", "y", "z"], "z"), before) == ""
  expect broken_rule("dee", db => merge_all(edit db, ["y"], "y"), before) == ""
  expect broken_rule("bea", db => merge_all(edit db, ["y"], "y"), before) == rule
  expect broken_rule("bea", db => merge_all(edit db, ["x", "z"], "z"), before) == rule
  expect broken_rule("bea", db => db.suppliers.remove("y"), before) == rule
}

// ## Invoices

fn invoice_on(request_id: Str, amount: Amount, excess: Money, status: InvoiceStatus) -> Invoice {
  Invoice {
    request_id,
    department_id: "design",
    supplier_key: "acme",
    number: "N-{amount}",
    amount,
    excess,
    recorder_id: "bea",
    recorded_at: now,
    status,
  }
}

fn save(edit db: State, id: Str, invoice: Invoice) { db.invoices.put(id, invoice.sealed()) }

fn settle(edit db: State, id: Str, status: InvoiceStatus) {
  invoice = unsealed(db.invoices.get(id) else panic("the test saved it"))
  save(edit db, id, Invoice { ..invoice, status })
}

// This person's $400 is approved, and has invoice "1" accepted for $300.
fn invoiced_state(asker_id: Str = "ann") -> State {
  var db = sample_state()
  approve_all(edit db, [asker_id], "bea")
  save(edit db, "1", invoice_on(asker_id, 300, 0, :accepted(none)))
  db
}

// Invoice "2" waits too, with an excess of $250.
fn overrun_state(asker_id: Str = "ann") -> State {
  var db = invoiced_state(asker_id)
  save(edit db, "2", invoice_on(asker_id, 350, 250, :waiting))
  db
}

fn ruling_by(
  decider_id: Str,
  db: State,
  counted_ids: List<Text> = ["ann"],
  lapsed: Money = 0,
) -> Ruling {
  decision = Decision {
    ..signed_by(decider_id),
    policy: db.policy,
    counted_ids: Frozen.of(counted_ids),
  }

  Ruling { decision, lapsed }
}

fn each_decision(ruling: Ruling) -> InvoiceStatus {
  each(InvoiceStatus.accepted(ruling), InvoiceStatus.rejected(ruling, "No"))
}

fn voided_by(voider_id: Str, ruling: Ruling? = none, at: Moment = now) -> InvoiceStatus {
  :voided(ruling, Voiding { voider_id, at, reason: "Wrong" })
}

test "an invoice is never edited or deleted" {
  (rule, before) = ("an invoice is never edited or deleted", invoiced_state())
  expect broken_rule("dee", db => db.invoices.remove("1"), before) == rule
  expect broken_rule(
    "dee",
    db => save(edit db, "1", invoice_on("ann", 30, 0, :accepted(none))),
    before,
  ) == rule
}

test "only an approver who didn't ask records, decides or voids an invoice" {
  (asker_id, user_id) = (each("ann", "bea", "dee"), each("bo", "bea", "dee"))
  rule = if user_id != "bo" and user_id != asker_id {
    ""
  } else {
    "only an approver who didn't ask records, decides or voids an invoice"
  }

  small = Invoice { ..invoice_on(asker_id, 5, 0, :accepted(none)), recorder_id: user_id }
  expect broken_rule(user_id, db => save(edit db, "2", small), invoiced_state(asker_id)) == rule

  before = overrun_state(asker_id)
  status = each_decision(ruling_by(user_id, before, [asker_id]))
  expect broken_rule(user_id, db => settle(edit db, "2", status), before) == rule
  if user_id == "dee" {
    expect broken_rule(
      "dee",
      db => settle(edit db, "1", voided_by("dee")),
      invoiced_state(asker_id),
    ) == rule
  }
}

test "invoices change one at a time, and none while another on its request waits" {
  rule = "invoices change one at a time, and none while another on its request waits"
  (first, second) =
    (invoice_on("ann", 60, 0, :accepted(none)), invoice_on("ann", 70, 0, :accepted(none)))
  expect broken_rule("bea", db => save(edit db, "3", first), overrun_state()) == rule
  expect broken_rule("dee", db => settle(edit db, "1", voided_by("dee")), overrun_state()) == rule

  both_at_once = broken_rule("bea", db => {
    save(edit db, "2", first)
    save(edit db, "3", second)
  }, invoiced_state())

  expect both_at_once == rule
}

test "an invoice is signed, dated and filed with its request, under a free number" {
  honest = invoice_on("ann", 5, 0, :accepted(none))
  invoice = each(
    honest,
    Invoice { ..honest, department_id: "sales" },
    Invoice { ..honest, supplier_key: "zed" },
    Invoice { ..honest, recorder_id: "dee" },
    Invoice { ..honest, recorded_at: now - 1ms },
    Invoice { ..honest, number: "n - 300.00" },
    Invoice { ..honest, number: "\u{2800}" },
    Invoice { ..honest, number: "\u{202e}12" },
  )

  rule = "an invoice is signed, dated and filed with its request, under a free number"
  expect broken_rule("bea", db => save(edit db, "2", invoice), invoiced_state())
    == if invoice == honest { "" } else { rule }
}

test "a new invoice waits if it would raise the cost, and is otherwise accepted" {
  (rule, before) =
    ("a new invoice waits if it would raise the cost, and is otherwise accepted", invoiced_state())
  for (invoice, broken) in [
    (invoice_on("ann", 100, 0, :accepted(none)), ""),
    (invoice_on("ann", 100.01, 0.01, :waiting), ""),
    (invoice_on("ann", 100, 0, :waiting), rule),
    (invoice_on("ann", 100.01, 0, :accepted(none)), rule),
    (invoice_on("ann", 100.01, 0.01, :accepted(none)), rule),
    (invoice_on("ann", 100.01, 0.01, :accepted(ruling_by("bea", before))), rule),
    (invoice_on("ann", 900, 0.01, :waiting), rule),
  ] {
    expect broken_rule("bea", db => save(edit db, "2", invoice), before) == broken
  }
}

test "only an approved request has an accepted or waiting invoice" {
  rule = "only an approved request has an accepted or waiting invoice"
  expect broken_rule("bea", db => save(edit db, "1", invoice_on("bo", 5, 0, :accepted(none))))
    == rule

  var before = overrun_state()
  expect broken_rule("dee", db => cancel(edit db, "ann", "dee"), invoiced_state()) == rule
  settle(edit before, "1", voided_by("dee"))
  expect broken_rule("dee", db => cancel(edit db, "ann", "dee"), before) == rule
  settle(edit before, "2", :rejected(ruling_by("dee", before), "No"))
  expect broken_rule("dee", db => cancel(edit db, "ann", "dee"), before) == ""
}

test "an invoice is settled once, unless a director voids the latest that's accepted" {
  rule = "an invoice is settled once, unless a director voids the latest that's accepted"
  var before = overrun_state()
  ruling = ruling_by("bea", before)
  expect broken_rule("dee", db => settle(edit db, "2", voided_by("dee", ruling)), before) == rule

  settle(edit before, "2", :accepted(ruling))
  expect broken_rule("dee", db => settle(edit db, "2", voided_by("dee", ruling)), before) == ""
  expect broken_rule("bea", db => settle(edit db, "2", voided_by("bea", ruling)), before) == rule
  expect broken_rule("dee", db => settle(edit db, "1", voided_by("dee")), before) == rule
  for status in [
    voided_by("dee"),
    voided_by("bea", ruling),
    voided_by("dee", ruling, now - 1ms),
    :waiting,
    :rejected(ruling, "No"),
  ] {
    expect broken_rule("dee", db => settle(edit db, "2", status), before) == rule
  }

  settle(edit before, "2", each(voided_by("dee", ruling), InvoiceStatus.rejected(ruling, "No")))
  expect broken_rule("dee", db => settle(edit db, "2", :accepted(ruling)), before) == rule
  expect broken_rule("dee", db => settle(edit db, "1", voided_by("dee")), before) == ""
}

test "a decision on an overrun is signed and dated, and records what it was weighed against" {
  (rule, before) = (
    "a decision on an overrun is signed and dated, and records what it was weighed against",
    overrun_state(),
  )
  honest = ruling_by("dee", before)
  ruling = each(
    honest,
    ruling_by("bea", before),
    ruling_by("dee", before, []),
    ruling_by("dee", before, lapsed: 400),
    Ruling { ..honest, decision: Decision { ..honest.decision, at: now - 9_000h } },
    Ruling {
      ..honest,
      decision: Decision { ..honest.decision, counted_invoice_ids: Frozen.of(["1"]) },
    },
  )

  status = each_decision(ruling)
  expect broken_rule("dee", db => settle(edit db, "2", status), before)
    == if ruling == honest { "" } else { rule }
  expect broken_rule("dee", db => settle(edit db, "2", :accepted(none)), before) == rule
}

type Weight = recent | lapsed | lookalike

test "a buyer never decides an overrun that's over the limit, alone or with its lookalikes" {
  var before = overrun_state()
  var counted_ids: List<Text> = ["ann"]
  var lapsed: Money = 0
  var figure: Money = 650
  match each(Weight.all) {
    :recent => {}
    :lapsed => {
      set_status(edit before, "ann", :approved(signed_by("bea", now - 720h)))
      (counted_ids, lapsed) = ([], 400)
    }
    :lookalike => {
      merge_all(edit before, ["acne"], "acne")
      typo = Request {
        ..request_by("bo", 7),
        supplier_key: "acne",
        status: :approved(signed_by("bea")),
      }

      before.requests.put("typo", typo.sealed())
      figure += 7
    }
  }

  (user_id, is_over) = (each("bea", "dee"), each(false, true))
  before.policy.limit = if is_over { figure - 0.01 } else { figure }
  status = each_decision(ruling_by(user_id, before, counted_ids, lapsed))
  rule = "a buyer never decides an overrun that's over the limit, alone or with its lookalikes"
  expect broken_rule(user_id, db => settle(edit db, "2", status), before)
    == if is_over and user_id == "bea" { rule } else { "" }
}

test "an accepted excess counts against a buyer's approval" {
  var before = overrun_state()
  settle(edit before, "2", :accepted(ruling_by("bea", before)))
  expect broken_rule("bea", db => approve_all(edit db, ["bo"], "bea"), before)
    == "a buyer never takes a total over the limit"
}

test "a buyer never decides an overrun for someone who has lately loosened the rules" {
  rule = "a buyer never decides an overrun for someone who has lately loosened the rules"
  (user_id, ago) = (each("bea", "dee"), each(0s, 720h - 1ms, 720h))
  var before = overrun_state()
  before.loosened_at.put("ann", now - ago)
  status = each_decision(ruling_by(user_id, before))
  expect broken_rule(user_id, db => settle(edit db, "2", status), before)
    == if user_id == "bea" and ago < 720h { rule } else { "" }
}
