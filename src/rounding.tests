test "a thickness is rounded to two significant digits, halves up" {
  expect nearest(291) == 290 and nearest(14_439) == 14_000
  expect nearest(284) == 280 and nearest(285) == 290
  expect nearest(1_449_999) == 1_400_000 and nearest(1_450_000) == 1_500_000
}

test "rounding can carry into another digit, as far as the thickest layer" {
  expect nearest(994) == 990 and nearest(995) == 1000
  expect nearest(9_950_000) == 10_000_000
}

test "a round thickness stays as it is" {
  thickness: Thickness = each(1, 9, 86, 99, 100, 290, 1000, 180_000, 10_000_000)
  expect nearest(thickness) == thickness
}
