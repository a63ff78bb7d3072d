// A new release may give a name another key, because `key_of_supplier` or Stet's folding of letters
// has changed. Requests keep the key that they were filed under, so that supplier's totals would
// start again from nothing. So at each start, the old key is merged with the new one.
import server/rules as authors
import ./keys { has_blanks, key_of_supplier }
import ./saved_supplier { SupplierName }
import ./state { State, database, unsealed }
import ./suppliers

data Filing { name: SupplierName, key: Text }

pub fn merge_changed_keys() {
  for filing in outdated(database.state()) {
    database.change(authors.no_caller(), (db, tx) => refile(edit db, filing, tx.now))
  }
}

// The names that would now be filed apart from where they were.
fn outdated(db: State) -> List<Filing> {
  var filings = Set<Filing>()
  for row in db.suppliers.all() {
    filings.add(Filing { name: row.value().name, key: row.key() })
  }

  for row in db.requests.all() {
    request = unsealed(row.value())
    filings.add(Filing { name: request.supplier, key: request.supplier_key })
  }

  filings.keys().filter(it => not has_blanks(it.key) and it.is_apart(db))
}

fn Filing.is_apart(self, db: State) -> Bool {
  suppliers.main_key(db, key_of_supplier(@name)) != suppliers.main_key(db, @key)
}

fn refile(edit db: State, filing: Filing, now: Moment) {
  new_key = suppliers.file_under(edit db, filing.name, now)
  suppliers.join(edit db, new_key, filing.key)
}
