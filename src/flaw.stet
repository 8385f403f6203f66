// Why a file isn't a workbook, and where to look.
import system

pub type Named = material | stack

// Positions count from 0 here, and from 1 in the message.
pub type Flaw =
  | no_bands
  | no_stacks
  | band_order(earlier: Int, later: Int)
  | unnamed(Named, at: Size)
  | repeated_name(Named, first: Size, second: Size, first_name: Text, second_name: Text)
  | coefficient_count(material: Text, coefficients: Size, bands: Size)
  | unknown_material(stack: Text, depth: Size)
  | joint_count(stack: Text, layers: Size, joints: Size)

pub Flaw is Shown {
  // This escapes any control characters in a name.
  fn text(self) -> LogLine { system.unquoted_line(@message()) }
}

fn Flaw.message(self) -> Text {
  match self {
    :no_bands => "it has no bands"
    :no_stacks => "it has no stacks"
    :band_order(earlier, later) if earlier == later => "two bands are at {earlier} nm"
    :band_order(earlier, later) =>
      "the bands are out of order: {earlier} nm comes before {later} nm"
    :unnamed(kind, at) => "{kind} {at + 1} has no name"
    :repeated_name(kind, first, second, first_name, second_name) =>
      "{kind}s {first + 1} and {second + 1} have the same name, "
        + "\"{first_name}\" and \"{second_name}\""
    :coefficient_count(material, coefficients, bands) => "material \"{material}\" has "
      + "{counted(coefficients, "coefficient")} for {counted(bands, "band")}"
    :unknown_material(stack, depth) => "layer {depth + 1} from the top of stack \"{stack}\" "
      + "is made of a material that doesn't exist"
    :joint_count(stack, layers, joints) =>
      "stack \"{stack}\" has {counted(layers, "layer")} and {counted(joints, "joint")}, "
        + "but needs one more layer than joints"
  }
}

// Unlike `with_noun`, this writes no commas, as the rest of the program doesn't.
fn counted(count: Size, noun: Str) -> Text {
  if count == 1 { "1 {noun}" } else { "{count} {noun}s" }
}
