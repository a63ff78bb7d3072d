// Lemmas about sums over a table's rows. None of this runs.
import server/store { InMemory, Indexes, Table }

// Two sums agree if each row adds the same to both.
pub proof fn same_sums<Row: Copy + Owned, By: Indexes<Text, Row>>(
  rows: Table<Text, Row, InMemory, By>,
  first: pure fn(Row) -> Int,
  second: pure fn(Row) -> Int,
) {
  require every id: Text {
    if rows.row(id) is some(row) { first(row) == second(row) }
  }

  claim rows.sum(first) == rows.sum(second)

  unfold rows.sum(first)
  unfold rows.sum(second)
  sum_same(rows.contents().entry_list(), entry => first(entry.value), entry => second(entry.value))
}

// A sum is that of two others if each row's share is.
pub proof fn split_sum<Row: Copy + Owned, By: Indexes<Text, Row>>(
  rows: Table<Text, Row, InMemory, By>,
  whole: pure fn(Row) -> Int,
  first: pure fn(Row) -> Int,
  second: pure fn(Row) -> Int,
) {
  require every id: Text {
    if rows.row(id) is some(row) { whole(row) == first(row) + second(row) }
  }

  claim rows.sum(whole) == rows.sum(first) + rows.sum(second)

  unfold rows.sum(whole)
  unfold rows.sum(first)
  unfold rows.sum(second)
  split_list_sum(
    rows.contents().entry_list(),
    entry => whole(entry.value),
    entry => first(entry.value),
    entry => second(entry.value),
  )
}

proof fn split_list_sum<T: Exact>(
  items: [T],
  whole: fn(T) -> Int,
  first: fn(T) -> Int,
  second: fn(T) -> Int,
) {
  require every item in items { whole(item) == first(item) + second(item) }
  claim items.sum(whole) == items.sum(first) + items.sum(second)

  if items.size > 0 { split_list_sum(items[1..], whole, first, second) }
}

// A sum is unchanged by leaving out rows that add nothing to it.
pub proof fn sum_of_rows<Row: Copy + Owned, By: Indexes<Text, Row>>(
  rows: Table<Text, Row, InMemory, By>,
  part: Map<Text, Row>,
  added: pure fn(Row) -> Int,
) {
  require every id: Text {
    if part.has(id) { identical(part.get(id), rows.row(id)) }
  }

  require every id: Text {
    if rows.row(id) is some(row) and added(row) != 0 { part.has(id) }
  }

  claim part.values().sum(added) == rows.sum(added)

  unfold rows.sum(added)
  sum_of_part(rows.contents(), SpecMap.of(part), added)
  prove rows.contents().entry_list().sum(entry => added(entry.value)) == rows.sum(added)
  prove SpecMap.of(part).entry_list().sum(entry => added(entry.value)) == rows.sum(added)
  prove part.entry_list().sum(entry => added(entry.value)) == rows.sum(added)
}

proof fn sum_of_part<Row: Copy + Owned>(
  whole: SpecMap<Text, Row>,
  part: SpecMap<Text, Row>,
  added: fn(Row) -> Int,
) {
  require every id: Text {
    if part.has(id) { identical(whole.get(id), part.get(id)) }
  }

  require every id: Text {
    if whole.get(id) is some(row) and added(row) != 0 { part.has(id) }
  }

  claim part.entry_list().sum(entry => added(entry.value))
    == whole.entry_list().sum(entry => added(entry.value))
  decreases part.size()

  if part.size() > 0 {
    id = part.entry_list()[0].key
    sum_of_part(whole.without(id), part.without(id), added)
  }
}
