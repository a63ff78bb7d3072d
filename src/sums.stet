// Lemmas about sums over the saved requests. None of this runs.
import server/private_rows { Private }
import ./request { Request }
import ./state { State }

// Two sums agree if each row adds the same to both.
pub proof fn same_sums(
  db: State,
  first: pure fn(Private<Request>) -> Int,
  second: pure fn(Private<Request>) -> Int,
) {
  require every id: Text {
    if db.requests.row(id) is some(row) { first(row) == second(row) }
  }

  claim db.requests.sum(first) == db.requests.sum(second)

  unfold db.requests.sum(first)
  unfold db.requests.sum(second)
  sum_same(
    db.requests.contents().entry_list(),
    entry => first(entry.value),
    entry => second(entry.value),
  )
}

// A sum is unchanged by leaving out rows that add nothing to it.
pub proof fn sum_of_rows(
  db: State,
  part: Map<Text, Private<Request>>,
  added: pure fn(Private<Request>) -> Int,
) {
  require every id: Text {
    if part.has(id) { identical(part.get(id), db.requests.row(id)) }
  }

  require every id: Text {
    if db.requests.row(id) is some(row) and added(row) != 0 { part.has(id) }
  }

  claim part.values().sum(added) == db.requests.sum(added)

  unfold db.requests.sum(added)
  sum_of_part(db.requests.contents(), SpecMap.of(part), added)
  prove db.requests.contents().entry_list().sum(entry => added(entry.value))
    == db.requests.sum(added)
  prove SpecMap.of(part).entry_list().sum(entry => added(entry.value)) == db.requests.sum(added)
  prove part.entry_list().sum(entry => added(entry.value)) == db.requests.sum(added)
}

proof fn sum_of_part(
  whole: SpecMap<Text, Private<Request>>,
  part: SpecMap<Text, Private<Request>>,
  added: fn(Private<Request>) -> Int,
) {
  require every id: Text {
    if part.has(id) { identical(whole.get(id), part.get(id)) }
  }

  require every id: Text {
    if whole.get(id) is some(row) and added(row) != 0 { part.has(id) }
  }

  claim part.entry_list().sum(entry => added(entry.value))
    == whole.entry_list().sum(entry => added(entry.value))
  decreases part.size()

  if part.size() > 0 {
    id = part.entry_list()[0].key
    sum_of_part(whole.without(id), part.without(id), added)
  }
}
