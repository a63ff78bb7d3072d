test "other spellings of a name have the same key" {
  spelling = each(
    " CAFÉ BEAN ",
    "Cafe-Bean",
    "cafebean",
    "The Café Bean Co., Ltd.",
    "Cafe & Bean",
    "Cafe and Bean L.L.C.",
    "Ca\u{200d}fe Bean",
    "Ｃafe Bean",
  )
  expect key_of(spelling) == key_of("Cafe Bean")
}

test "different names have different keys" {
  names: [Str] = [
    "Acme", "Acme 2", "Acme Print", "Co", "Co-op", "Op", "Costco", "Cost", "The", "&", "文具",
    "家具",
  ]
  expect Set.of(names.map(name => key_of(name))).size == names.size
}

test "a typo or a longer form of a name looks like it, and a short name doesn't" {
  for other in ["harbourprint", "harbroprint", "harborprintshop", "harbor"] {
    expect look_alike("harborprint", other) and look_alike(other, "harborprint")
  }

  expect not look_alike("harborprint", "harborcafe")
  expect not look_alike("ups", "ubs") and not look_alike("ups", "upstairs")
}

test "typos are counted in letters" {
  expect typos_between("kitten", "sitting") == 3 and typos_between("sitting", "kitten") == 3
  expect typos_between("", "ink") == 3 and typos_between("ink", "ink") == 0
  expect typos_between("文具店", "家具店") == 1
}
