test is_name {
  ""          => false
  " \t\u{a0}" => false
  "0"         => true
}

test "case, outer spaces and how an accent was typed don't tell names apart" {
  twin = each("résine", "RÉSINE", " Résine ", "Re\u{301}sine")
  expect is_same_name("Résine", twin) and not are_distinct(["Résine", "Glass", twin])
}

expect are_distinct([]) and are_distinct(["Résine", "Resine", "Résine 2"])
