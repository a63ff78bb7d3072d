// Every request that's been made, for approvers to search and to download.
import csv
import text_search
import extra/data_table { Query, ServerPage }
import server/backend { User }
import ./access { Approver }
import ./departments { Department }
import ./request { Request }
import ./state { State }
import ./summary { Summary }
import ./suppliers

export query page(user: User, db: State, query: Query) -> ServerPage<Summary> {
  query.page_of(matching(db, access.approver(user), query))
}

export query department_choices(user: User, db: State) -> List<Department> {
  _ = access.approver(user)
  departments.in_order(db)
}

// The rows of every page, as CSV.
export query spreadsheet(user: User, db: State, query: Query) -> Text {
  var sheet = csv.Writer.for_people(',', [:general, :words, :words, :words, :words])
  sheet.write_row([
    "Asked", "Asker", "Department", "Supplier", "Reason", "Amount", "Status", "By", "On",
  ])
  for it in matching(db, access.approver(user), query) {
    sheet.write_row([
      "{it.asked_at}",
      it.asker,
      it.department,
      it.supplier,
      it.reason,
      "{it.amount}",
      it.stage.name,
      it.decider else "",
      it.settled_at.map(at => "{at}") else "",
    ])
  }

  "\u{feff}{sheet.take_text()}"  // Excel needs this mark to read the file as UTF-8.
}

fn matching(db: State, approver: Approver, query: Query) -> List<Summary> {
  (filters, words) = (Filters(query), query.search_words())
  var found = List<Summary>()
  for row in db.requests.all() {
    request = access.read_any(approver, row.value())
    if not filters.allow(db, request) { continue }
    summary = Summary(db, row.key(), request)
    if has_words(summary, words) { found.push(summary) }
  }

  order = query.order("-asked_at")
  sort(edit found, order.field)
  if order.is_descending { found.reverse() }
  found
}

// The values that are ticked. An empty list allows everything.
data Filters { stages: List<Text>, department_ids: List<Text>, supplier_keys: List<Text> }

fn Filters.new(query: Query) -> Filters {
  Filters {
    stages: query.filter_values("stage"),
    department_ids: query.filter_values("department"),
    supplier_keys: query.filter_values("supplier"),
  }
}

fn Filters.allow(self, db: State, request: Request) -> Bool {
  (@stages.is_empty() or @stages.has(request.status.stage().name))
    and (@department_ids.is_empty() or @department_ids.has(request.department_id))
    and (@supplier_keys.is_empty()
      or @supplier_keys.has(suppliers.main_key(db, request.supplier_key)))
}

fn has_words(summary: Summary, words: [Text]) -> Bool {
  Summary { asker, department, supplier, reason, amount, .. } = summary
  words.all(word => text_search.contains("{asker} {department} {supplier} {reason} {amount}", word))
}

fn sort(edit rows: List<Summary>, field: Str) {
  match field {
    "supplier" => rows.sort_by(it => text_search.fold(it.supplier))
    "department" => rows.sort_by(it => text_search.fold(it.department))
    "amount" => rows.sort_by(it => it.amount)
    "stage" => rows.sort_by(it => Int(it.stage))
    else => rows.sort_by(it => it.asked_at)
  }
}
