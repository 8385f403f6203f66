fn verdict_in_series(currents: [Int; 3]) -> Text {
  wired = Circuit.new(currents, [:series, :series])
  verdict(wired, wired.groups[0])
}

test "a verdict names every weakest cell, and none if all are matched" {
  expect verdict_in_series([9, 5, 7]) == "Cell B holds series group A-C back to 0.005 mA/cm²."
  expect verdict_in_series([5, 9, 5]) == "Cells A, C hold series group A-C back to 0.005 mA/cm²."
  expect verdict_in_series([5, 5, 5])
    == "The cells of series group A-C are matched at 0.005 mA/cm²."
}

expect budget(Budget { used: 0, held_back: 0, passed_through: 0 }) == "There's no light."
