// These tests open workbooks that were saved before there were voltages.
import io
import json
import system { FakeDisk }
import server/scenarios { read_file, write_file }
import ./driver { right }
import ./helpers { old_workbook }
import ./machine { press, quit, screen, start }
import ./main
import ./sample
import ./storage

test "a workbook from before there were voltages opens, and says which are missing" with scenarios {
  scenarios.run(main.main, autostart: false, () => {
    write_file("solarstack.json", old_workbook)
    first = start("")
    press(first, "\t\t", "No stack is best.")
    expect screen(first).count("Perovskite has no voltage") == 2
    expect screen(first).count("GaInP has no voltage") == 1
    expect quit(first) == 0 and read_file("solarstack.json") == old_workbook

    second = start("")
    press(second, "\t{right}v1\r\t", "No stack is best.")
    expect screen(second).count("Silicon has no voltage") == 2
  })
}

test "a file that the first version saved is read, and written back the same"
    with Fs, Disk, FileInfo, FileControl = FakeDisk.new() {
  saved = `{"bands":[{"wavelength":350,"light":7},{"wavelength":351,"light":0}],`
    + `"materials":[{"name":"Dye","absorption":[0.250,12.000]}],`
    + `"stacks":[{"name":"Dye","layers":[{"material":0,"thickness":9}],"joints":[]}]}`
  io.save("lab.json", saved)
  expect json.encode(storage.open("lab.json").1.value.contents()) == saved
}

test "a voltage is read in volts, and a material that's saved without one has none"
    with Fs, Disk, FileInfo, FileControl = FakeDisk.new() {
  saved = json.encode(sample.book().contents())
    .replace(`,"voltage":1.000`, "")
    .replace(`"voltage":0.620`, `"voltage":5`)
    .replace(`"voltage":1.300`, `"voltage":0`)
  io.save("lab.json", saved)
  expect storage.open("lab.json").1.materials.map(material => material.voltage?.units)
    == [none, 5000, 0, 950, 220]
}
