// The suppliers that people have named, which approvers merge and suggest.
import fields
import icons { Icon }
import text_search
import extra/data_table { DataTable, column }
import widgets/combobox { SearchableSelect }
import widgets/dialog { Dialog }
import ../../src/account
import ../../src/suppliers { Listed, Named }
import ./shell { Shell }

// `other_names` is there for the table's search.
data Row { supplier: Listed, other_names: Text }

Row is fields.Fields

view SuppliersScreen() at "/suppliers" in Shell {
  live me = await Server.account.me()
  live listed = await Server.suppliers.list()
  live rows = @listed.map(supplier => Row {
    supplier,
    other_names: supplier.other_names.map(it => it.name).join(" "),
  })

  live columns = [
    column("supplier.name", "Supplier", cell_class: "wrap"),
    column("other_names", "Also known as", cell_class: "wrap"),
    column("supplier.is_suggested", "Suggest to askers"),
    data_table.actions_column("Actions", width: 100),
  ]
  live table =
    data_table.table(@rows, row => row.supplier.id, @columns, default_sort: "supplier.name")
  var merging: Listed? = none

  <title>"Suppliers"</title>
  <header>
    <hgroup>
      <h1>"Suppliers"</h1>
      <p>"If one supplier is here under two names, merge them so that they share a total."</p>
    </hgroup>
    <form
      class="row"
      on.submit={
        await Server.suppliers.add(form)
        form.reset()
      }
    >
      <div><input name="name" aria-label="New supplier" placeholder="New supplier" required/></div>
      <button class="primary">"Add"</button>
    </form>
  </header>
  <DataTable
    table={@table}
    label="All suppliers"
    empty="Suppliers appear here as people name them."
  >
    view cell(row, field) {
      supplier = row.supplier
      match field {
        "supplier.name" => <strong>{supplier.name}</strong>
        "other_names" => <OtherNames
          names={supplier.other_names}
          may_separate={@me.role is :director}
        />
        "supplier.is_suggested" => <SuggestSwitch supplier={supplier}/>
        else => <button
          class="small"
          aria-label="Merge {supplier.name}"
          on.click={@merging = supplier}
        >
          "Merge…"
        </button>
      }
    }
  </DataTable>
  if @merging is some(supplier) {
    <MergeDialog supplier={supplier} listed={@listed} on.close={@merging = none}/>
  }
}

view OtherNames(names: List<Named>, may_separate: Bool) {
  for other in names {
    <span class="badge other-name">
      {other.name}
      if may_separate {
        <button
          class="plain"
          aria-label="Separate {other.name}"
          title="Separate"
          on.click={await Server.suppliers.separate(other.id)}
        >
          <Icon name={icons.x}/>
        </button>
      }
    </span>
  }
}

view SuggestSwitch(supplier: Listed) {
  live is_on =
    Server.suppliers.set_suggested.pending_for(supplier.id)?.is_suggested else supplier.is_suggested

  <input
    type="checkbox"
    role="switch"
    aria-label="Suggest {supplier.name}"
    checked={@is_on}
    on.change={Server.suppliers.set_suggested(supplier.id, checked)}
  />
}

const max_options = 50

view MergeDialog(supplier: Listed, listed: List<Listed>, on.close) {
  var search = ""
  live matches =
    listed.filter(other => other.id != supplier.id and text_search.contains(other.name, @search))
  live options = @matches[..min(@matches.size, max_options)].map(other => combobox.Option {
    value: other.id,
    label: other.name,
  })

  <Dialog aria-label="Merge suppliers" on.close={on.close()}>
    // allow(unchecked-edit): The field starts empty, and the server refuses a stale merge.
    <form
      on.submit={
        await Server.suppliers.merge(supplier.id, form)
        on.close()
      }
    >
      <h2>"Merge {supplier.name}"</h2>
      <label>
        "It's the same supplier as"
        <SearchableSelect name="into" options={@options} on.search={@search = value} required/>
      </label>
      <p class="muted">
        "Their requests will be added together. Only a finance director can undo this."
      </p>
      <footer>
        <button type="button" on.click={on.close()}>"Cancel"</button>
        <button class="primary">"Merge them"</button>
      </footer>
    </form>
  </Dialog>
}
