// These tests open files that aren't valid workbooks, and read what the program says of them.
import io
import json { Json }
import system { FakeDisk }
import server/scenarios { read_file, start_command, write_file }
import ./flaw { Flaw }
import ./helpers { old_workbook }
import ./main
import ./sample
import ./storage

test "a file that isn't a workbook is left alone" with scenarios {
  scenarios.run(main.main, autostart: false, () => {
    write_file("essay.txt", "On sunlight")
    expect start_command("essay.txt", has_terminal: true).wait_for_exit(1s) == 1
    expect read_file("essay.txt") == "On sunlight"
  })
}

test "a file with a voltage of 6 is refused, and left alone" with scenarios {
  scenarios.run(main.main, autostart: false, () => {
    flawed = old_workbook.replace(`"name":"Silicon"`, `"name":"Silicon","voltage":6`)
    write_file("lab.json", flawed)
    run = scenarios.run_command("lab.json")
    expect run.exit_code == 1 and run.stderr.contains("materials[1].voltage")
    expect read_file("lab.json") == flawed
  })
}

test "a file with a number out of range or an unknown field is refused"
    with Fs, Disk, FileInfo, FileControl = FakeDisk.new() {
  (good, bad) = each(
    (`"thickness":600`, `"thickness":0`),
    (`"light":1400`, `"light":-1`),
    (`"light":1400`, `"light":1400,"glow":1`),
    (`"voltage":0.620`, `"voltage":6`),
    (`"voltage":0.620`, `"voltage":5.001`),
    (`"voltage":0.620`, `"voltage":-0.001`),
    (`"voltage":0.620`, `"voltage":0.6205`),
  )
  io.save("lab.json", json.encode(sample.book().contents()).replace(good, bad))
  expect storage.open("lab.json") fails json.Error { .. }
}

test "a file that breaks a rule is refused, with the reason"
    with Fs, Disk, FileInfo, FileControl = FakeDisk.new() {
  (good, bad, expected) = each(
    (`"material":4`, `"material":5`, Flaw.unknown_material("Triple junction", 2)),
    (`["separate"]`, `[]`, Flaw.joint_count("Separate tandem", 2, 0)),
    (`{"wavelength":350,"light":1400},`, "", Flaw.coefficient_count("Perovskite", 9, 8)),
    (`"wavelength":450`, `"wavelength":350`, Flaw.band_order(350, 350)),
    (`"wavelength":450`, `"wavelength":600`, Flaw.band_order(600, 550)),
    (`"wavelength":1450`, `"wavelength":350`, Flaw.band_order(1050, 350)),
    ("Germanium", "Silicon", Flaw.repeated_name(:material, 1, 4, "Silicon", "Silicon")),
    ("Germanium", "PEROVSKITE", Flaw.repeated_name(:material, 0, 4, "Perovskite", "PEROVSKITE")),
    ("Germanium", "", Flaw.unnamed(:material, 4)),
    (
      "Triple junction",
      "series tandem ",
      Flaw.repeated_name(:stack, 0, 2, "Series tandem", "series tandem "),
    ),
    ("Triple junction", "", Flaw.unnamed(:stack, 2)),
    ("Triple junction", " ", Flaw.unnamed(:stack, 2)),
  )
  io.save("lab.json", json.encode(sample.book().contents()).replace(good, bad))
  expect storage.open("lab.json") fails Flaw(found) and found == expected
}

test "a workbook with a flaw is left alone, and the message says where the flaw is" with scenarios {
  (good, bad, message) = each(
    (
      "15000.000,0.000,0.000,0.000,0.000,0.000]",
      "15000.000,0.000,0.000,0.000,0.000]",
      `material "GaInP" has 8 coefficients for 9 bands`,
    ),
    (
      `"material":3`,
      `"material":9`,
      `layer 2 from the top of stack "Triple junction" is made of a material that doesn't exist`,
    ),
    (
      `["series","series"]`,
      `["series"]`,
      `stack "Triple junction" has 3 layers and 1 joint, but needs one more layer than joints`,
    ),
    (`"wavelength":550`, `"wavelength":450`, "two bands are at 450 nm"),
    (
      `"wavelength":550`,
      `"wavelength":700`,
      "the bands are out of order: 700 nm comes before 650 nm",
    ),
    ("GaAs", "silicon", `materials 2 and 4 have the same name, "Silicon" and "silicon"`),
    ("GaAs", "GaInP", `materials 3 and 4 have the same name, "GaInP" and "GaInP"`),
    ("GaAs", " ", "material 4 has no name"),
    ("Triple junction", "", "stack 3 has no name"),
  )

  scenarios.run(main.main, autostart: false, () => {
    flawed = json.encode(sample.book().contents()).replace(good, bad)
    write_file("lab.json", flawed)
    run = scenarios.run_command("lab.json")
    expect run.exit_code == 1 and read_file("lab.json") == flawed
    expect run.stderr == "solarstack: can't read the workbook: {message}\n"
  })
}

// The file's form, with none of its rules.
data PlainBand { wavelength: Int, light: Int }
data PlainMaterial { name: Text, absorption: List<F64> }
data PlainLayer { material: Int, thickness: Int }
data PlainStack { name: Text, layers: List<PlainLayer>, joints: List<Text> }
data PlainFile { bands: List<PlainBand>, materials: List<PlainMaterial>, stacks: List<PlainStack> }

PlainFile is Json

type Few = Int where 0 <= it <= 12
type BandAt = Int where 0 <= it < 9
type MaterialAt = Int where 0 <= it < 5
type StackAt = Int where 0 <= it < 3

// An edit by hand, which may or may not break a rule. A name is another's, or else blank.
type HandEdit =
  | coefficients(MaterialAt, Few)
  | layer_material(StackAt, Few, Int)
  | layers_and_joints(StackAt, Few, Few)
  | wavelength(BandAt, BandAt)
  | material_name(MaterialAt, MaterialAt?)
  | stack_name(StackAt, StackAt?)
  | no_bands
  | no_stacks

// Returns what the refusal has to say, or none if the file still has to open.
fn PlainFile.apply(edit self, change: HandEdit) -> Text? {
  match change {
    :coefficients(at, count) => {
      @materials[at].absorption = List.filled(count, 1.0)
      if count == 9 { return none }
      "\"{@materials[at].name}\" has {count.with_noun("coefficient")} for 9 bands"
    }
    :layer_material(at, choice, material) => {
      depth = choice % @stacks[at].layers.size
      @stacks[at].layers[depth].material = material
      if 0 <= material < 5 { return none }
      "layer {depth + 1} from the top of stack \"{@stacks[at].name}\""
    }
    :layers_and_joints(at, layers, joints) => {
      @stacks[at].layers = List.filled(layers, PlainLayer { material: 0, thickness: 1 })
      @stacks[at].joints = List<Text>.filled(joints, "series")
      if joints == layers - 1 { return none }
      "\"{@stacks[at].name}\" has {layers.with_noun("layer")} and {joints.with_noun("joint")},"
    }
    :wavelength(at, from) => {
      moved = @bands[from].wavelength
      @bands[at].wavelength = moved
      match from - at {
        0 => none
        -1 | 1 => "two bands are at {moved} nm"
        _ if from < at => " {@bands[at - 1].wavelength} nm comes before {moved} nm"
        else => " {moved} nm comes before {@bands[at + 1].wavelength} nm"
      }
    }
    :material_name(at, from) => {
      @materials[at].name = from.map(other => @materials[other].name.upper_ascii()) else " "
      name_fault("material", at, from, @materials[at].name)
    }
    :stack_name(at, from) => {
      @stacks[at].name = from.map(other => @stacks[other].name.upper_ascii()) else " "
      name_fault("stack", at, from, @stacks[at].name)
    }
    :no_bands => {
      @bands = []
      for edit material in @materials { material.absorption = [] }
      "no bands"
    }
    :no_stacks => {
      @stacks = []
      "no stacks"
    }
  }
}

fn name_fault(kind: Str, at: Int, from: Int?, name: Str) -> Text? {
  other = from else return "{kind} {at + 1} has no name"
  if other == at { none } else { "\"{name}\"" }
}

test "a file is refused just when an edit breaks a rule, and the message leads to that edit" (
  change: HandEdit,
) with Fs, Disk, FileInfo, FileControl = FakeDisk.new() {
  var file = json.decode<PlainFile>(json.encode(sample.book().contents()))
  expected = file.apply(change)
  io.save("lab.json", json.encode(file))
  _ = storage.open("lab.json") catch e {
    expect expected is some(words) and "{e}".contains(words)
    return
  }

  expect expected is none
}
