// Every request, in a table whose search, filters and order are kept in the address.
import browser
import icons { Icon }
import locale
import extra/data_table { DataTable, FilterOption, Query, column }
import ../../src/ledger { Entry }
import ../../src/suppliers
import ./badges { StageBadge }
import ./note_line { NoteLine }
import ./shell { Shell }
import ./words

view LedgerScreen(
  edit search: Text = "",
  edit filter: Text = "",
  edit sort: Text = "",
  edit page: Int = 1,
  edit page_size: Int = 25,
) at "/requests" in Shell {
  // An awaited query can only use the screen's parameters, so `found` can't use `query`.
  live query = query_of(@search, @filter, @sort, @page, @page_size)
  live found = await Server.ledger.page(query_of(@search, @filter, @sort, @page, @page_size))
  live all_departments = await Server.ledger.department_choices()
  live all_suppliers = await Server.suppliers.list()
  live columns = [
    column(
      "supplier",
      "Supplier",
      options: @all_suppliers.map(it => FilterOption { value: it.id, label: it.name }),
      cell_class: "wrap",
    ),
    column("department", "Department", options: @all_departments.map(it => FilterOption {
      value: it.id,
      label: it.name,
    })),
    column("asked_at", "Asked"),
    column("amount", "Amount"),
    column("invoiced", "Invoiced"),
    column("stage", "Status", filter: true),
  ]
  live table = data_table.table(
    @found.rows,
    it => it.id,
    @columns,
    @query,
    default_sort: "-asked_at",
    server_total: @found.total,
    is_loading: @found.query != @query,
    own_filters: ["uninvoiced"],
    on.query: (@search, @filter, @sort, @page, @page_size) = value.parts(),
  )

  <title>"Ledger"</title>
  <header>
    <hgroup>
      <h1>"Ledger"</h1>
      <p>"Every request, and what became of it."</p>
    </hgroup>
    <button
      on.click={
        sheet = await Server.ledger.spreadsheet(@query)
        Files.download(File([sheet], "requests.csv"))
      }
    >
      <Icon name={icons.download}/>"Download CSV"
    </button>
  </header>
  <DataTable
    table={@table}
    label="All requests"
    empty="Nobody has asked for anything yet."
    cell={Cell}
    class="ledger"
  >
    view filters() {
      <label>
        <input
          type="checkbox"
          checked={@query.filter_value("uninvoiced") != ""}
          on.change={@table.show(
            @query.with_filter_value("uninvoiced", if checked { "yes" } else { "" })
          )}
        />
        "Approved, with no accepted invoice"
      </label>
    }
  </DataTable>
}

fn query_of(search: Str, filter: Str, sort: Str, page: Int, page_size: Int) -> Query {
  Query { search, filter, sort, page, page_size }
}

view Cell(request: Entry, field: Text) {
  match field {
    "supplier" => <div>
      <a class="row-link" href="/requests/{request.id}"><strong>{request.supplier}</strong></a>
      <small>{request.reason}</small>
      <NoteLine notes={request.notes}/>
    </div>
    "department" => <div>{request.department}<small>{request.asker}</small></div>
    "asked_at" => "{locale.moment_date(request.asked_at)}"
    "amount" => "{words.amount(request.amount)}"
    "invoiced" => {
      if request.invoiced is some(sum) { "{words.amount(sum)}" }
      if request.is_invoice_waiting {
        <div><span class="badge warning">"Invoice waiting"</span></div>
      }
    }
    else => <div>
      <StageBadge stage={request.stage}/>
      if request.decider is some(name) { <span class="muted">" by {name}"</span> }
    </div>
  }
}
