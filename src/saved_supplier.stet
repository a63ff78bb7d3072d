// One of a supplier's names, as it's saved. keys.stet gives the key that it's filed under.
import server/store

pub type SupplierName = Text
  where not it.is_blank() and it.char_count() <= 80,
    "Enter the supplier's name, in up to 80 characters."

pub data Supplier {
  name: SupplierName,
  main_key: Text,  // its own key, unless it's been merged into another supplier
  added_at: Moment,
  is_suggested: Bool = false,
}

pub data SupplierIndexes { main_key: store.Index<Text> }

pub SupplierIndexes is store.Indexes<Text, Supplier> {
  fn add_keys(edit self, _key: Text, row: Supplier) { @main_key.add(row.main_key) }
}
