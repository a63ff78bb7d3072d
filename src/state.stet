// What the server saves, and the rules that it follows. Rows are held in memory, and each change is
// synced to a log on disk before the reply is sent.
import server/members
import server/private_rows { Private }
import server/saved_state
import server/store
import ./invoice { Invoice, InvoiceIndexes, InvoiceStatus }
import ./policy { Policy, first_policy }
import ./request { Request, RequestIndexes, Status }
import ./roles { Role }
import ./rules
import ./saved_supplier { Supplier, SupplierIndexes }

// A form shows the message that follows each `where`.
pub type UserName = Text
  where not it.is_blank() and it.char_count() <= 100, "Enter a name of up to 100 characters."

pub type DepartmentName = Text
  where not it.is_blank() and it.char_count() <= 40, "Enter a name of up to 40 characters."

pub type NoteText = Text
  where not it.is_blank() and it.char_count() <= 2_000, "Write a note of up to 2,000 characters."

pub data Note { author_id: Text, text: NoteText, written_at: Moment }

pub type State {
  pub policy: Policy = first_policy,

  // By user id. Show these to others, and not email addresses.
  pub names: store.Table<Text, UserName> = store.Table(),
  pub departments: store.Table<Text, DepartmentName> = store.Table(),
  pub placements: store.Table<Text, Text> = store.Table(),  // each user's department

  // When each user last raised the limit, shortened the period or left their department.
  pub loosened_at: store.Table<Text, Moment> = store.Table(),

  // By the key of each name, from keys.stet.
  pub suppliers: store.Table<Text, Supplier, store.InMemory, SupplierIndexes> = store.Table(),

  pub requests: store.Table<Text, Private<Request>, store.InMemory, RequestIndexes> = store.Table(),
  pub notes: store.Table<(Text, Text), Private<Note>> = store.Table(),  // by request and id
  pub invoices: store.Table<Text, Private<Invoice>, store.InMemory, InvoiceIndexes> = store.Table(),
}

pub State is store.Tables

pub const database = saved_state.Database<State>.new()

// Users sign in with an email address that they've shown is theirs. Their session is in a cookie.
pub const store_options: saved_state.Options = saved_state.Options {
  members: members.Options {
    token_transport: :cookie,
    names: :confirmed_emails,
    // Directors can demote or disable each other, so that one who leaves can be removed.
    top_role: Role.director.rank(),
  },
}

pub State is saved_state.Stored {
  keeps_members = true
  keeps_jobs = true
  staff_role = Role.director.rank()  // The lowest rank for an export that takes `Staff`.

  // This runs after every change, and saves nothing if a rule is broken. `stet prove` shows that no
  // mutation can break one, and rules.tests that each refuses what it should.
  fn rules(before: State, after: State, edit tx: saved_state.Tx) {
    kept_office = tx.keeps_rule(
      "only a director changes how the office is set up",
      rules.office_is_run_by_director(before, after, tx),
    )
    proved require kept_office

    kept_asking = tx.keeps_rule(
      "people ask in their own name, for their own department",
      rules.asked_honestly(before, after, tx),
    )
    proved require kept_asking

    kept_cap = tx.keeps_rule(
      "nobody makes more than 100 requests in 24 hours",
      rules.asked_within_cap(before, after, tx),
    )
    proved require kept_cap

    kept_filing = tx.keeps_rule(
      "a request is filed under the supplier that was typed",
      rules.filed_by_name(before, after),
    )
    proved require kept_filing

    kept_as_asked = tx.keeps_rule(
      "a request is never edited or deleted",
      rules.only_status_changes(before, after),
    )
    proved require kept_as_asked

    kept_settled = tx.keeps_rule(
      "a request is settled once, unless a director cancels its approval",
      rules.settled_once(before, after, tx),
    )
    proved require kept_settled

    kept_withdrawing = tx.keeps_rule(
      "only its asker withdraws a request",
      rules.withdrawn_by_asker(before, after, tx),
    )
    proved require kept_withdrawing

    kept_deciding = tx.keeps_rule(
      "a decision is signed and dated by an approver who didn't ask",
      rules.decided_by_another(before, after, tx),
    )
    proved require kept_deciding

    kept_dates = tx.keeps_rule(
      "a request is dated when it's made, withdrawn or canceled",
      rules.dated_now(before, after, tx),
    )
    proved require kept_dates

    kept_limit = tx.keeps_rule(
      "a buyer never takes a total over the limit",
      rules.buyer_keeps_to_limit(before, after, tx),
    )
    proved require kept_limit

    kept_refusing = tx.keeps_rule(
      "a buyer never refuses what's over the limit",
      rules.buyer_refuses_within_limit(before, after, tx),
    )
    proved require kept_refusing

    kept_lookalikes = tx.keeps_rule(
      "a buyer never decides what's over the limit with its lookalikes",
      rules.buyer_counts_lookalikes(before, after, tx),
    )
    proved require kept_lookalikes

    kept_loosening = tx.keeps_rule(
      "each loosening of the rules is recorded against whoever made it",
      rules.loosening_is_recorded(before, after, tx),
    )
    proved require kept_loosening

    kept_hold = tx.keeps_rule(
      "a buyer never decides for someone who has loosened the rules in the last 30 days",
      rules.buyer_waits_out_loosening(before, after, tx),
    )
    proved require kept_hold

    kept_record = tx.keeps_rule(
      "a decision records what it was weighed against",
      rules.decision_records_its_grounds(before, after, tx),
    )
    proved require kept_record

    kept_merged = tx.keeps_rule(
      "only a director separates merged suppliers",
      rules.merged_stay_together(before, after, tx),
    )
    proved require kept_merged

    kept_notes = tx.keeps_rule(
      "a note is signed and dated by an approver who didn't ask, and never changes",
      rules.notes_are_fixed(before, after, tx),
    )
    proved require kept_notes

    kept_fixed =
      tx.keeps_rule("an invoice is never edited or deleted", rules.invoice_is_fixed(before, after))
    proved require kept_fixed

    kept_handling = tx.keeps_rule(
      "only an approver who didn't ask records, decides or voids an invoice",
      rules.invoice_handled_by_another(before, after, tx),
    )
    proved require kept_handling

    kept_turns = tx.keeps_rule(
      "invoices change one at a time, and none while another on its request waits",
      rules.invoices_take_turns(before, after),
    )
    proved require kept_turns

    kept_recording = tx.keeps_rule(
      "an invoice is signed, dated and filed with its request, under a free number",
      rules.recorded_honestly(before, after, tx),
    )
    proved require kept_recording

    kept_excess = tx.keeps_rule(
      "a new invoice waits if it would raise the cost, and is otherwise accepted",
      rules.overrun_waits(before, after),
    )
    proved require kept_excess

    kept_approval = tx.keeps_rule(
      "only an approved request has an accepted or waiting invoice",
      rules.invoiced_stays_approved(before, after),
    )
    proved require kept_approval

    kept_voiding = tx.keeps_rule(
      "an invoice is settled once, unless a director voids the latest that's accepted",
      rules.invoice_settled_once(before, after, tx),
    )
    proved require kept_voiding

    kept_ruling = tx.keeps_rule(
      "a decision on an overrun is signed and dated, and records what it was weighed against",
      rules.ruling_records_its_grounds(before, after, tx),
    )
    proved require kept_ruling

    kept_overruns = tx.keeps_rule(
      "a buyer never decides an overrun that's over the limit, alone or with its lookalikes",
      rules.buyer_keeps_overruns_to_limit(before, after, tx),
    )
    proved require kept_overruns

    kept_held_overruns = tx.keeps_rule(
      "a buyer never decides an overrun for someone who has lately loosened the rules",
      rules.buyer_leaves_held_overruns(before, after, tx),
    )
    proved require kept_held_overruns

    if not tx.skips_proof {
      proved require rules.buyer_lowers_no_total(before, after, tx)
    }
  }
}

// Opens anyone's row. The server may only reach this through the functions that main.stet lists.
pub fn unsealed<T: Owned + Copy>(stored: Private<T>) -> T {
  stored.read(private_rows.read_as(stored.owner)) else never
}

// ## Words for claims

pub spec fn State.request(self, id: Str) -> Request? {
  stored = @requests.row(id) else return none
  unsealed(stored)
}

pub spec fn State.invoice(self, id: Str) -> Invoice? {
  stored = @invoices.row(id) else return none
  unsealed(stored)
}

// Whether the only change since `before` is that one request was given this status.
pub spec fn State.has_only_set(self, before: State, id: Str, status: Status) -> Bool {
  was = before.request(id) else return false
  identical(self, State { ..before, requests: @requests })
    and @requests.differs_only_at(before.requests, id)
    and identical(@requests.row(id), some(Request { ..was, status }.sealed()))
}

// The same for an invoice.
pub spec fn State.has_only_settled(self, before: State, id: Str, status: InvoiceStatus) -> Bool {
  was = before.invoice(id) else return false
  identical(self, State { ..before, invoices: @invoices })
    and @invoices.differs_only_at(before.invoices, id)
    and identical(@invoices.row(id), some(Invoice { ..was, status }.sealed()))
}
