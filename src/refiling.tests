import server/saved_state
import server/scenarios
import ./helpers { sample_request, sample_time, signed_in }
import ./main
import ./request { Request }
import ./saved_supplier { Supplier }

const now = sample_time

fn list_under(edit db: State, key: Str, name: SupplierName, main_key: Str) {
  db.suppliers.put(key, Supplier { name, main_key, added_at: now })
}

test "a name whose key has changed stays with its requests, and with what it was merged with" {
  var db = State {}
  list_under(edit db, "acmeltd", "AcmeLtd", "acmeltd")
  list_under(edit db, "acme", "Acme", "roadrunner")
  list_under(edit db, "roadrunner", "Roadrunner", "roadrunner")
  list_under(edit db, "inkwell", "Inkwell", "inkwell")
  is_suggested = each(false, true)
  _ = db.suppliers.update("roadrunner", it => { it.is_suggested = is_suggested })
  expect outdated(db).is_empty()

  request = Request { ..sample_request(900), supplier: "Acme Ltd", supplier_key: "acmeltd" }
  db.requests.put("1", request.sealed())
  for filing in outdated(db) { refile(edit db, filing, now) }
  expect suppliers.all_keys(db, "acme") == ["acme", "acmeltd", "roadrunner"]
  expect suppliers.main_key(db, "acme") == if is_suggested { "roadrunner" } else { "acmeltd" }
  expect outdated(db).is_empty()
}

test "a name that was saved with a blank keeps its own total, but not a limit of its own" {
  var db = State {}
  for name in ["&", "&\u{2800}", "\u{2800}", "\u{1}", "Co"] {
    key = name.lower_ascii()
    list_under(edit db, key, name, key)
  }

  expect outdated(db).is_empty()
  expect suppliers.lookalike_keys(db, key_of_supplier("&\u{2800}")) == ["&\u{2800}"]
  expect suppliers.lookalike_keys(db, "co").is_empty()
}

fn save_as_earlier_release() {
  with saved_state.Store = database.open(state.store_options) {
    database.change(authors.no_caller(), (db, _) => list_under(edit db, "old", "Acme", "old"))
  }
}

fn main_after_earlier_release() -> u8 {
  save_as_earlier_release() catch e { panic("{e}") }
  main.main()
}

test "the server merges a changed key as it starts" with scenarios {
  settings: [Str] = ["ADMIN_EMAIL=admin@example.com", "ADMIN_PASSWORD=a-password"]
  scenarios.run(main_after_earlier_release, settings: settings, () => {
    listed = signed_in("admin").send(Server.suppliers.list())
    expect listed.map(it => it.id) == ["old"] and listed[0].other_names.map(it => it.id) == ["acme"]
  })
}
