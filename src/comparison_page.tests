import ./driver { after, down }

test "each stack is listed with its layers, its currents and where its light goes" {
  page = after("\t\t")
  expect page.shows("▸Series tandem ■■■■■■■■■■■■■□□□ 52.5% 13.4% 34.1%")
  expect page.shows("A: Perovskite 600 nm, B: Silicon 180 µm")
  expect page.shows("Delivers 15.618 mA/cm² from A-B, held back by B")
  expect page.shows("Separate tandem ■■■■■■■■■■■■■■■■ 65.9% 0.0% 34.1%")
  expect page.shows("Delivers 23.586 mA/cm² from A; 15.618 mA/cm² from B")
}

test "a matched copy is listed beside its original" {
  page = after("nMatched\rf\r\t\t")
  expect page.shows("52.5% 13.4% 34.1%")
    and page.shows("▸Matched ■■■■■■■■■■■■■■■■ 65.9% 0.0% 34.1%")
}

expect after("\t\t{down}{down}\r").shows("▸A GaInP")

test "every stack but the last can be deleted" {
  expect not after("\t\t{down}d").shows("Separate tandem")
  expect after("\t\tddd").shows("▸Triple junction") and after("\t\tddd").shows("at least one stack")
}

test "a fourth cell's current isn't cut off" {
  page = after("]]w{down}w{down}a\rw\t\t")
  expect page.shows("0.000 mA/cm² from D")
}
