test "a beam narrows as its light is absorbed" {
  expect [100, 80, 20, 5, 1, 0].map(light => beam(light, 100, 5))
    == ["█████", "▐███▌", "  █  ", "  ┃  ", "  │  ", "     "]
}

test "a window holds the selected item" (above: u8, below: u8, room: i8) {
  count = Int(above) + 1 + below
  (first, end) = window(count, above, room)
  expect first <= above < end <= count
}

expect fitted("硅", 3) == "硅 " and fitted("Silicon", 4) == "Sil…"
