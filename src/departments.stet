// The office's departments, which a finance director looks after. None is ever removed, since
// requests refer to them.
import calls { Edit }
import unicode
import server/backend { Staff, Tx }
import ./keys { key_of_department }
import ./spelling { check_is_visible }
import ./state { State }

pub type DepartmentName = state.DepartmentName

pub data Department { key id: Text, name: DepartmentName }

pub fn name_of(db: State, id: Str) -> Text {
  db.departments.get(id) else panic("a department is never removed")
}

// The name of their department, if they have one.
pub fn of_person(db: State, user_id: Str) -> Text? { name_of(db, try db.placements.get(user_id)) }

pub fn in_order(db: State) -> List<Department> {
  found = db.departments.all().map(row => Department { id: row.key(), name: row.value() })
  found.sorted_by(department => unicode.name_key(department.name))
}

export query list(_: Staff, db: State) -> List<Department> { in_order(db) }

// Returns the new department's id.
export mutation add(_: Staff, edit db: State, edit tx: Tx, name: DepartmentName) -> Text {
  id = tx.new_id()
  check_is_visible(name)
  check_name_is_free(db, id, name)
  db.departments.insert(id, name)
  id
}

export mutation rename(
  _: Staff,
  edit db: State,
  id: Text,
  change: Edit<DepartmentName>,
) -> DepartmentName {
  name = change.over(db.departments.get(id) else fail calls.not_found())
  check_is_visible(name)
  check_name_is_free(db, id, name)
  db.departments.put(id, name)
  name
}

// Two departments with one name would each get a limit of their own.
fn check_name_is_free(db: State, id: Str, name: Str) {
  for other in in_order(db) {
    if other.id != id and key_of_department(other.name) == key_of_department(name) {
      fail calls.invalid("There's already a department called {other.name}.")
    }
  }
}
