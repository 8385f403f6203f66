test is_name {
  ""          => false
  " \t\u{a0}" => false
  "0"         => true
}

test "case, outer spaces and how an accent was typed don't tell names apart" {
  twin = each("résine", "RÉSINE", " Résine ", "Re\u{301}sine")
  expect is_same_name("Résine", twin) and find_repeat(["Résine", "Glass", twin]) == (0, 2)
}

expect find_repeat([]) is none and find_repeat(["Résine", "Resine", "Résine 2"]) is none
