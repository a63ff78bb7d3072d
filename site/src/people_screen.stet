// A finance director's list of accounts.
import avatar { Avatar }
import fields
import icons { Icon }
import extra/data_table { DataTable, column }
import widgets/menus
import ../../src/departments
import ../../src/people { Person }
import ./person_dialogs { EditDialog, InviteDialog }
import ./shell { Shell }
import ./words

data Row { person: Person, name: Text, department: Text, role: Text, account: Text }

Row is fields.Fields

fn Row.new(person: Person) -> Row {
  Row {
    person,
    name: person.details.name,
    department: person.department else "No department",
    role: words.role(person.details.role),
    account: if person.is_disabled {
      "Disabled"
    } else if person.is_invited {
      "Invited"
    } else {
      "Active"
    },
  }
}

view PeopleScreen() at "/people" in Shell {
  live everyone = await Server.people.list()
  live choices = await Server.departments.list()
  live columns = [
    column("name", "Name", also_shows: ["person.email"]),
    column("department", "Department", filter: true),
    column("role", "Role", filter: true),
    column("account", "Account"),
    data_table.actions_column("Actions"),
  ]
  live table = data_table.table(
    @everyone.map(person => Row(person)),
    row => row.person.id,
    @columns,
    default_sort: "name",
  )
  var is_inviting = false
  var editing_id: Text? = none

  <title>"People"</title>
  <header>
    <hgroup>
      <h1>"People"</h1>
      <p>"Someone can ask for purchases once they have a department."</p>
    </hgroup>
    <button class="primary" on.click={@is_inviting = true}>
      <Icon name={icons.user_plus}/>"Invite someone"
    </button>
  </header>
  <DataTable table={@table} label="Accounts">
    view cell(row, field) {
      match field {
        "name" => <PersonName person={row.person}/>
        "department" if row.person.department is none => <span class="badge warning">
          {row.department}
        </span>
        "actions" => <PersonMenu person={row.person} on.edit={@editing_id = row.person.id}/>
        else => "{@table.cell_text(row, field)}"
      }
    }
  </DataTable>
  if @is_inviting {
    <InviteDialog choices={@choices} on.close={@is_inviting = false}/>
  }
  if @everyone.first_where(it => it.id == @editing_id) is some(person) {
    <EditDialog person={person} choices={@choices} on.close={@editing_id = none}/>
  }
}

view PersonName(person: Person) {
  <div class="person">
    <Avatar name={person.details.name}/>
    <div>{person.details.name}<small>{person.email}</small></div>
  </div>
}

view PersonMenu(person: Person, on.edit) {
  <menus.Menu aria-label="Manage {person.email}" class="ghost icon">
    view label() { <Icon name={icons.ellipsis}/> }
    <menus.MenuItem on.click={on.edit()}>"Edit"</menus.MenuItem>
    if person.is_invited {
      <menus.MenuItem on.click={await Server.people.withdraw(person.id)}>
        "Withdraw invitation"
      </menus.MenuItem>
    } else if not person.is_me {
      <menus.MenuItem
        on.click={await Server.people.set_disabled(person.id, not person.is_disabled)}
      >
        if person.is_disabled { "Enable" } else { "Disable" }
      </menus.MenuItem>
    }
  </menus.Menu>
}
