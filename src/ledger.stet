// Every request that's been made, for approvers to search and to download.
import csv
import fields
import text_search
import extra/data_table { Query, ServerPage, Sort }
import server/backend { User }
import ../share/money { Money }
import ./access { Approver }
import ./bill { Bill }
import ./departments { Department }
import ./invoice { Invoice }
import ./notes { Glimpse }
import ./request { Request, Stage }
import ./search { Search, is_any_in_note, searched_fields }
import ./state { State }
import ./summary { Summary }
import ./suppliers

// The table finds each column by its field's name, so this repeats a Summary's.
pub data Entry {
  key id: Text,
  asker: Text,
  department: Text,
  supplier: Text,
  amount: Money,
  reason: Text,
  asked_at: Moment,
  stage: Stage,
  settled_at: Moment?,
  decider: Text?,
  invoiced: Money?,             // the sum of its accepted invoices, if it has any
  invoice_numbers: List<Text>,  // theirs, in order
  is_invoice_waiting: Bool,
  notes: Glimpse = Glimpse {},  // only looked up for the rows of the page that's sent
}

pub Entry is fields.Fields

fn Entry.new(take request: Summary, bill: Bill) -> Entry {
  claim result.id == old request.id

  Summary {
    id,
    asker,
    department,
    supplier,
    amount,
    reason,
    asked_at,
    stage,
    settled_at,
    decider,
  } = take request

  var invoice_numbers = List<Text>()
  for _, invoice in bill.invoices {
    if invoice.status is :accepted(_) { invoice_numbers.push(invoice.number) }
  }

  invoiced = if invoice_numbers.is_empty() { none } else { some(bill.invoiced()) }
  Entry {
    id,
    asker,
    department,
    supplier,
    amount,
    reason,
    asked_at,
    stage,
    settled_at,
    decider,
    invoiced,
    invoice_numbers,
    is_invoice_waiting: bill.has_waiting(),
  }
}

export query page(user: User, db: State, query: Query) -> ServerPage<Entry> {
  claim if succeeds {
    every it in result.rows { it.notes.is_of(db, it.id, user.id) }
  }

  (approver, words) = (access.approver(user), query.search_words())
  var shown = query.page_of(listed(db, approver, query))
  for edit entry in shown.rows {
    entry.notes = notes.glimpse(db, approver, entry.id, note => is_any_in_note(words, note.text))
  }

  shown
}

export query department_choices(user: User, db: State) -> List<Department> {
  _ = access.approver(user)
  departments.in_order(db)
}

// The rows of every page, as CSV.
export query spreadsheet(user: User, db: State, query: Query) -> Text {
  var sheet = csv.Writer.for_people(',', [
    :general, :words, :words, :words, :words, :general, :general, :general, :general, :general,
    :words,
  ])
  sheet.write_row([
    "Asked", "Asker", "Department", "Supplier", "Reason", "Amount", "Status", "By", "On",
    "Invoiced", "Invoices",
  ])
  for it in listed(db, access.approver(user), query) {
    sheet.write_row([
      "{it.asked_at}",
      it.asker,
      it.department,
      it.supplier,
      it.reason,
      "{it.amount}",
      it.stage.name,
      it.decider else "",
      it.settled_at.map(at => "{at}") else "",
      it.invoiced.map(sum => "{sum}") else "",
      it.invoice_numbers.join("; "),
    ])
  }

  "\u{feff}{sheet.take_text()}"  // Excel needs this mark to read the file as UTF-8.
}

// The rows of every page, in order.
fn listed(db: State, approver: Approver, query: Query) -> List<Entry> {
  // However many of its notes match, a request is listed once.
  claim every id: Text { result.count(it => it.id == id) <= 1 }

  // Whatever the notes say, they never hide a request that matches without them.
  claim every id: Text {
    if matches_without_notes(db, id, Filters(query), query.search_words()) {
      result.any(it => it.id == id)
    }
  }

  var rows = matching(db, approver, Filters(query), query.search_words())
  sort(edit rows, query.order("-asked_at"))
  rows
}

fn matching(db: State, approver: Approver, filters: Filters, words: List<Text>) -> List<Entry> {
  search = Search(db, words)
  var found = List<Entry>(), by_request = invoices_by_request(db, approver)
  for row in db.requests.all() {
    invariant every id: Text {
      found.count(it => it.id == id) <= if _rest.rows_left().get(id) is none { 1 } else { 0 }
    }

    invariant every id: Text {
      if _rest.rows_left().get(id) is none and matches_without_notes(db, id, filters, words) {
        found.any(it => it.id == id)
      }
    }

    request = access.read_any(approver, row.value())
    if not filters.allow(db, request, () => has_accepted_invoice(by_request, row.key())) {
      continue
    }

    id = row.key()
    bill = Bill { request, invoices: by_request.swap_remove(id) else Map() }
    summary = Summary(db, id, bill.request)
    if search.finds(db, approver, summary, bill) { found.push(Entry(summary, bill)) }
  }

  found
}

// This leaves out the invoices, and so the filter that looks at them.
spec fn matches_without_notes(db: State, id: Text, filters: Filters, words: [Text]) -> Bool {
  request = db.request(id) else return false
  filters.allow(db, request, () => false)
    and not filters.is_uninvoiced
    and words.all(word => searched_fields(Summary(db, id, request)).has(word))
}

// This reads the invoices once, which is quicker than looking for each request's.
fn invoices_by_request(db: State, approver: Approver) -> Map<Text, Map<Text, Invoice>> {
  var grouped = Map<Text, Map<Text, Invoice>>()
  for row in db.invoices.all() {
    invoice = access.read_invoice(approver, row.value())
    grouped.get_or_insert(invoice.request_id, Map())[row.key()] = invoice
  }

  grouped
}

fn has_accepted_invoice(by_request: Map<Text, Map<Text, Invoice>>, request_id: Str) -> Bool {
  by_request.get(request_id) is some(billed) and billed.any((_, it) => it.status is :accepted(_))
}

// ## Filters and order

// The values that are ticked. An empty list allows everything.
data Filters {
  stages: List<Text>,
  department_ids: List<Text>,
  supplier_keys: List<Text>,
  is_uninvoiced: Bool,
}

fn Filters.new(query: Query) -> Filters {
  Filters {
    stages: query.filter_values("stage"),
    department_ids: query.filter_values("department"),
    supplier_keys: query.filter_values("supplier"),
    is_uninvoiced: query.filter_value("uninvoiced") != "",
  }
}

// `is_invoiced` is a function so that the other filters don't pay for looking that up.
fn Filters.allow(self, db: State, request: Request, is_invoiced: fn() -> Bool) -> Bool {
  (@stages.is_empty() or @stages.has(request.status.stage().name))
    and (@department_ids.is_empty() or @department_ids.has(request.department_id))
    and (@supplier_keys.is_empty()
      or @supplier_keys.has(suppliers.main_key(db, request.supplier_key)))
    and (not @is_uninvoiced or (request.status is :approved(_) and not is_invoiced()))
}

fn sort(edit rows: List<Entry>, order: Sort) {
  match order.field {
    "supplier" => rows.sort_by(it => text_search.fold(it.supplier))
    "department" => rows.sort_by(it => text_search.fold(it.department))
    "amount" => rows.sort_by(it => it.amount)
    "invoiced" => rows.sort_by(it => it.invoiced else 0)
    "stage" => rows.sort_by(it => Int(it.stage))
    else => rows.sort_by(it => it.asked_at)
  }

  if order.is_descending { rows.reverse() }
}
