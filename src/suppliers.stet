// The approvers' list of suppliers. They merge names that are really one supplier, so that a second
// name doesn't get a second limit.
import calls
import server/backend { Now, Staff, User }
import ./access { Approver }
import ./keys { key_of_supplier }
import ./likeness { Look, any_look_alike }
import ./saved_supplier { Supplier, SupplierName }
import ./spelling { check_is_legible }
import ./state { State }

pub data Named { key id: Text, name: Text }

// A supplier under its main name, with the names that have been merged into it.
pub data Listed { key id: Text, name: Text, other_names: List<Named>, is_suggested: Bool }

// A supplier that may be the same as a request's. The newer of their names is likelier to be the
// typo, so that's the one to merge into the other.
pub data Lookalike { key name: Text, newer_key: Text, older_key: Text }

// Saves the supplier if it's new, and returns its key.
pub fn file_under(edit db: State, name: SupplierName, now: Moment) -> Text {
  key = key_of_supplier(name)
  if not db.suppliers.has(key) {
    db.suppliers.insert(key, Supplier { name, main_key: key, added_at: now })
  }

  key
}

pub fn main_key(db: State, key: Str) -> Text {
  // The rules and the code that they check both call this, so only this would notice a slip.
  claim if db.suppliers.row(key) is some(row) { result == row.main_key } else { result == key }

  db.suppliers.get(key)?.main_key else key
}

pub fn main_name(db: State, key: Str) -> Text { saved(db, main_key(db, key)).name }

// The keys of all of a supplier's names.
pub fn all_keys(db: State, key: Str) -> List<Text> {
  claim every other: Text {
    result.has(other) == (db.suppliers.row(other)?.main_key == main_key(db, key))
  }

  db.suppliers.all_with_key(it => it.main_key, main_key(db, key)).keys()
}

// All the names of the supplier that has this main key, if one has.
pub fn looks_of(db: State, key: Str) -> List<Look> {
  if db.suppliers.get(key)?.main_key != key { return [] }
  all_keys(db, key).map(name => Look(name))
}

// Whether a request from the supplier with this main key is warned of the other.
pub spec fn is_warned_of(db: State, own_key: Str, other: Str) -> Bool {
  opaque

  other != own_key and any_look_alike(looks_of(db, own_key), looks_of(db, other))
}

// The main keys of the suppliers that look like this one.
pub fn lookalike_keys(db: State, key: Str) -> List<Text> {
  claim every other: Text {
    result.has(other) == is_warned_of(db, main_key(db, key), other)
  }

  claim every other in result { db.suppliers.row(other)?.main_key == other }

  own_key = main_key(db, key)
  own_looks = looks_of(db, own_key)
  db.suppliers.all()
    .keys()
    .filter(id => id != own_key and any_look_alike(own_looks, looks_of(db, id)))
}

pub fn lookalikes(db: State, _: Approver, key: Str) -> List<Lookalike> {
  own_key = main_key(db, key)
  lookalike_keys(db, key).map(id => {
    main = saved(db, id)
    if main.added_at <= saved(db, own_key).added_at {
      Lookalike { name: main.name, newer_key: own_key, older_key: id }
    } else {
      Lookalike { name: main.name, newer_key: id, older_key: own_key }
    }
  })
}

fn saved(db: State, key: Str) -> Supplier {
  db.suppliers.get(key) else fail calls.not_found("There's no such supplier.")
}

export query list(user: User, db: State) -> List<Listed> {
  access.main_suppliers(db, access.approver(user)).map(((id, main)) => Listed {
    id,
    name: main.name,
    other_names: all_keys(db, id)
      .filter(key => key != id)
      .map(key => Named { id: key, name: saved(db, key).name }),
    is_suggested: main.is_suggested,
  })
}

// Suggests a supplier to askers. If it's already there, this becomes its main name and spelling.
export mutation add(user: User, edit db: State, now: Now, name: SupplierName) {
  _ = access.approver(user)
  check_is_legible(name, field: "name")
  key = file_under(edit db, name, now)
  move_names(edit db, all_keys(db, key), key)
  db.suppliers.put(key, Supplier { ..saved(db, key), name, is_suggested: true })
}

export mutation set_suggested(user: User, edit db: State, key: Text, is_suggested: Bool) {
  _ = access.approver(user)
  db.suppliers.put(key, Supplier { ..saved(db, key), is_suggested })
}

// Merging can only raise a total, so a buyer may do it.
export mutation merge(user: User, edit db: State, key: Text, into: Text) {
  _ = access.approver(user)
  if saved(db, key).main_key != key or saved(db, into).main_key != into {
    fail calls.invalid("One of those has just been merged by someone else. Have another look.")
  }

  join(edit db, key, into)
}

// Merges the suppliers that have these names. Askers are only offered main names, so if just one of
// the two is suggested, its name is the one that's kept.
pub fn join(edit db: State, key: Str, into: Str) {
  (moved, kept) = if is_offered(db, key) and not is_offered(db, into) {
    (into, key)
  } else {
    (key, into)
  }

  move_names(edit db, all_keys(db, moved), main_key(db, kept))
}

fn is_offered(db: State, key: Str) -> Bool { saved(db, main_key(db, key)).is_suggested }

fn move_names(edit db: State, keys: [Text], into: Str) {
  claim if succeeds {
    every key in keys { db.suppliers.row(key)?.main_key == into }
  }

  claim every key: Text {
    keys.has(key) or identical(db.suppliers.row(key), (old db).suppliers.row(key))
  }

  for key in keys {
    db.suppliers.put(key, Supplier { ..saved(db, key), main_key: into })
  }
}

// Undoing a merge lowers totals, so it takes a director.
export mutation separate(_: Staff, edit db: State, key: Text) {
  db.suppliers.put(key, Supplier { ..saved(db, key), main_key: key })
}
