// Every rolling total, largest first.
import extra/data_table { DataTable, column }
import ../../share/money { Money }
import ../../src/totals { Standing }
import ./meter { Meter }
import ./shell { Shell }
import ./words

view TotalsScreen() at "/totals" in Shell {
  live overview = await Server.totals.overview()
  live standings = @overview.standings
  live limit = @overview.terms.limit
  live period = @overview.terms.period_days.with_noun("day", "days")

  <title>"Totals"</title>
  <header>
    <hgroup>
      <h1>"Totals"</h1>
      <p>
        "The last {@period}, against a limit of {words.amount(@limit)} for each department and supplier."
      </p>
    </hgroup>
  </header>
  <dl class="stats">
    <div><dt>"Approved"</dt><dd>{words.amount(@standings.sum(it => it.approved))}</dd></div>
    <div><dt>"Waiting"</dt><dd>{words.amount(@standings.sum(it => it.waiting))}</dd></div>
    <div>
      <dt>"Totals over the limit"</dt><dd>"{@standings.count(it => it.approved > @limit)}"</dd>
    </div>
  </dl>
  <Standings standings={@standings} limit={@limit}/>
}

view Standings(standings: List<Standing>, limit: Money) {
  live columns = [
    column("supplier", "Supplier", cell_class: "wrap"),
    column("department", "Department", filter: true),
    column("approved", "Approved"),
    column("waiting", "Waiting"),
    column("meter", "Against the limit", width: 320, has_data: false),
  ]
  live table = data_table.table(
    standings,
    it => "{it.department_id} {it.supplier_key}",
    @columns,
    default_sort: "-approved",
  )

  <DataTable
    table={@table}
    label="Rolling totals"
    empty="Nothing is waiting, or has been approved in this period."
  >
    view cell(standing, field) {
      match field {
        "supplier" => <LedgerLink standing={standing}/>
        "department" => "{standing.department}"
        "approved" => <Figure amount={standing.approved}/>
        "waiting" => <Figure amount={standing.waiting}/>
        else => <Meter approved={[standing.approved]} asked={standing.waiting} limit={limit}/>
      }
    }
  </DataTable>
}

view LedgerLink(standing: Standing) {
  live query = data_table.Query {}
    .with_filter("department", standing.department_id, true)
    .with_filter("supplier", standing.supplier_key, true)

  <a class="row-link" href="/requests?filter={@query.filter}">
    <strong>{standing.supplier}</strong>
  </a>
}

view Figure(amount: Money) {
  <span class.muted={amount == 0}>{words.amount(amount)}</span>
}
