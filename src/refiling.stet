// A new release may give a name another key, because `key_of` or Stet's folding of letters has
// changed. Requests keep the key that they were filed under, so that supplier's totals would start
// again from nothing. So at each start, the old key is merged with the new one.
import server/rules as authors
import ./spelling { with_spaces }
import ./state { State, database, unsealed }
import ./supplier { SupplierName, key_of }
import ./suppliers

data Filing { name: SupplierName, key: Text }

pub fn merge_changed_keys() {
  for filing in outdated(database.state()) {
    database.change(authors.no_caller(), (db, tx) => refile(edit db, filing, tx.now))
  }
}

// The names that would now be filed apart from where they were.
fn outdated(db: State) -> List<Filing> {
  var filings = Set<Filing>()
  for row in db.suppliers.all() {
    filings.add(Filing { name: row.value().name, key: row.key() })
  }

  for row in db.requests.all() {
    request = unsealed(row.value())
    filings.add(Filing { name: request.supplier, key: request.supplier_key })
  }

  // A key with a blank is from before those were spaces. Merging it could change a saved total, so
  // it's left as a lookalike of the new key, which holds a buyer to the same limit.
  filings.keys()
    .filter(it => with_spaces(it.key) == it.key)
    .filter(it => suppliers.main_key(db, key_of(it.name)) != suppliers.main_key(db, it.key))
}

fn refile(edit db: State, filing: Filing, now: Moment) {
  new_key = suppliers.file_under(edit db, filing.name, now)
  suppliers.join(edit db, new_key, filing.key)
}
