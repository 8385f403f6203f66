// These tests type voltages into the real main, and look at what it saves and opens.
import server/scenarios { read_file, write_file }
import ./driver { down, left, right }
import ./machine { press, quit, screen, start }
import ./main

test "a voltage stays with its material, through deleting, renaming and opening again"
    with scenarios {
  scenarios.run(main.main, autostart: false, () => {
    first = start("")
    press(first, "\tnGlass\r", "none")
    first.type_text("v0\r\t{down}{down}d\t\t{left.repeat(3)}xrOther\r")
    expect quit(first) == 0

    second = start("")
    press(second, "\t", "Germanium")
    rows = screen(second).lines().map(line => line.words().list().join(" "))
    expect rows[1] == "Band, nm Light Perovskite Silicon Other Germanium Glass"
    expect rows[2] == "Voltage 1 V 0.62 V 0.95 V 0.22 V 0 V"
  })
}

// The sample and the top of its comparison, as they were saved before there were voltages.
const old_workbook = """
  \{"bands":[
    \{"wavelength":350,"light":1400},\{"wavelength":450,"light":5100},
    \{"wavelength":550,"light":6700},\{"wavelength":650,"light":7300},
    \{"wavelength":750,"light":6800},\{"wavelength":850,"light":6400},
    \{"wavelength":950,"light":4400},\{"wavelength":1050,"light":5400},
    \{"wavelength":1450,"light":16000}
  ],"materials":[
    \{"name":"Perovskite","absorption":[400000,200000,80000,35000,15000,0,0,0,0]},
    \{"name":"Silicon","absorption":[1000000,25000,6400,2800,1300,540,160,16,0]},
    \{"name":"GaInP","absorption":[700000,170000,60000,15000,0,0,0,0,0]},
    \{"name":"GaAs","absorption":[700000,250000,70000,35000,17000,7000,0,0,0]},
    \{"name":"Germanium","absorption":[950000,620000,500000,130000,60000,40000,25000,16000,5000]}
  ],"stacks":[
    \{"name":"Series tandem","layers":[
      \{"material":0,"thickness":600},
      \{"material":1,"thickness":180000}
    ],"joints":["series"]},
    \{"name":"Separate tandem","layers":[
      \{"material":0,"thickness":600},
      \{"material":1,"thickness":180000}
    ],"joints":["separate"]},
    \{"name":"Triple junction","layers":[
      \{"material":2,"thickness":900},
      \{"material":3,"thickness":1000},
      \{"material":4,"thickness":150000}
    ],"joints":["series","series"]}
  ]}
  """

const old_comparison: Text =
  "\u{feff}Stack,Cell,Layers,Group,Could give (mA/cm²),Group delivers (mA/cm²),"
    + "Holds back group,Stack's light used,Stack's light held back,Stack's light passed through\r\n"
    + "Series tandem,A,Perovskite 600 nm,A-B,23.586,15.618,no,31236,7968,20296\r\n"

test "a workbook from before there were voltages opens, and says which are missing" with scenarios {
  scenarios.run(main.main, autostart: false, () => {
    write_file("solarstack.json", old_workbook)
    first = start("")
    press(first, "\t\t", "No stack is best.")
    expect screen(first).count("Perovskite has no voltage") == 2
    expect screen(first).count("GaInP has no voltage") == 1
    expect quit(first) == 0 and read_file("solarstack.json") == old_workbook

    second = start("")
    press(second, "\t{right}v1\r\t", "No stack is best.")
    expect screen(second).count("Silicon has no voltage") == 2
  })
}

test "s replaces a comparison from before there were voltages" with scenarios {
  scenarios.run(main.main, autostart: false, () => {
    write_file("solarstack.json", old_workbook)
    write_file("comparison.csv", old_comparison)
    press(start(""), "s", "The comparison is saved")

    rows = (read_file("comparison.csv") else panic("it's gone")).lines()[1..]
    expect rows[0] == "{old_comparison.lines()[1]},,,,,,,,no"
      and rows.all(row => row.ends_with(",,,,,,,,no"))
    expect rows.map(row => row.split(',').list()[4])
      == ["23.586", "15.618", "23.586", "15.618", "18.578", "10.645", "30.277"]
  })
}

test "a file with a voltage of 6 is refused, and left alone" with scenarios {
  scenarios.run(main.main, autostart: false, () => {
    flawed = old_workbook.replace(`"name":"Silicon"`, `"name":"Silicon","voltage":6`)
    write_file("lab.json", flawed)
    run = scenarios.run_command("lab.json")
    expect run.exit_code == 1 and run.stderr.contains("materials[1].voltage")
    expect read_file("lab.json") == flawed
  })
}
