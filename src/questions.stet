// What the dialogs ask, and what their answers do.
part of app

// A question about a column of the table says which. The stack, the layer and the band are always
// the cursor's.
pub type Question =
  | thickness
  | new_stack
  | stack_name
  | entry(Field)
  | new_band
  | new_material
  | material_name(material: Size)
  | voltage(material: Size)

// `problem` says why the last answer was refused.
pub data Prompt { question: Question, typed: Text = "", problem: Text = "" }

// A key that ends an answer.
pub type AnswerKey = enter | up | down | tab | shift_tab

// A value of the table ends as it does in a spreadsheet, and any other answer only with Enter.
pub fn Question.answer_keys(self) -> List<AnswerKey> {
  if self is :entry(_) { AnswerKey.all } else { [:enter] }
}

pub type MaterialUse = new_layer | selected_layer
pub data Picker { purpose: MaterialUse, material: Size }

pub type Dialog = prompt(Prompt) | picker(Picker) | offer(Offer)

pub fn App.ask(edit self, question: Question, typed: Str = "") {
  @dialog = :prompt(Prompt { question, typed })
}

// The value that an answer would replace.
pub fn App.present_answer(self, question: Question) -> Text {
  match question {
    :thickness => units.thickness(@layer().thickness)
    :stack_name => @stack().name
    :entry(field) => @entry(@cursor.band, field)
    :material_name(material) => @book.materials[material].name
    :voltage(material) => units.voltage(@book.materials[material].voltage)
    :new_stack | :new_band | :new_material => ""
  }
}

// An answer that's refused stays to be corrected. Any other closes the question, and the selection
// may then move.
pub fn App.answer(edit self, prompt: Prompt, key: AnswerKey) {
  claim if prompt.question == :thickness {
    @book == old @book or (old self).is_alike_above(self, old @cursor.layer)
  }

  claim if prompt.question is :voltage(_) {
    analysis.differ_only_in_voltages(old @book.value, @book.value)
  }

  typed = unicode.trim(prompt.typed)
  if typed.is_empty() {
    // A blank answer clears a voltage, and otherwise changes nothing.
    if prompt.question is :voltage(material) { @set_voltage(material, none) }
  } else {
    @apply_answer(prompt.question, typed) catch e {
      problem = match e {
        units.Unreadable(number) => number.message
        workbook.Refusal(refusal) => refusal.message
      }

      @dialog = :prompt(Prompt { ..prompt, problem })
      return
    }
  }

  @dialog = none
  (bands, columns) = step_after(key, prompt.question, is_blank: typed.is_empty())
  @move(bands: bands, columns: columns)
}

// How far the selection moves, in bands and columns. Enter goes on to the next band after light or
// a coefficient, so that a whole column can be typed in one go.
table step_after(key: AnswerKey, question: Question, is_blank: Bool) -> (Int, Int) {
  :enter     | :entry(:light) or :entry(:absorption(_)) | false => (1, 0)
  :enter     | _                                        | _     => (0, 0)
  :up        | _                                        | _     => (-1, 0)
  :down      | _                                        | _     => (1, 0)
  :tab       | _                                        | _     => (0, 1)
  :shift_tab | _                                        | _     => (0, -1)
}

fn App.apply_answer(edit self, question: Question, typed: Str) {
  at = @cursor
  match question {
    :thickness => @set_thickness(units.read_thickness(typed))
    :stack_name => @change((edit book) => book.rename_stack(at.stack, typed))
    :new_stack => {
      @change((edit book) => book.copy_stack(at.stack, typed))
      @move(stacks: 1)
    }
    :entry(field) => @set_entry(field, typed)
    :new_band => @add_band(typed)
    :new_material => @add_material(typed)
    :material_name(material) => @change((edit book) => book.rename_material(material, typed))
    :voltage(material) => @set_voltage(material, units.read_voltage(typed))
  }
}

pub fn App.open_picker(edit self, purpose: MaterialUse) {
  @dialog = :picker(Picker { purpose, material: @layer().material })
}

const new_layer_thickness = 500

pub fn App.pick(edit self, picker: Picker) {
  // A new layer goes below the selected one, so that's above it too.
  claim (old self).is_alike_above(
    self,
    old @cursor.layer + if picker.purpose == :new_layer { 1 } else { 0 },
  )

  @dialog = none
  match picker.purpose {
    :selected_layer => @change_stack((edit draft, at) => draft.set_material(at, picker.material))
    :new_layer => {
      layer = Layer { material: picker.material, thickness: new_layer_thickness }
      @change_stack((edit draft, at) => draft.add_below(at, layer))
      @move(layers: 1)
    }
  }
}

// What the selected layer's series group delivers.
spec fn App.delivers(self) -> Int {
  selected = @book.stacks.get(@cursor.stack) else return 0
  wiring.delivers(analysis.totals(@book.value, selected.layers), selected.joints, @cursor.layer)
}

// What it would deliver at this trial's thickness.
spec fn App.would_deliver(self, trial: Trial) -> Int {
  selected = @book.stacks.get(@cursor.stack) else return 0
  matching.delivered_at(@book.value, selected, @cursor.layer, trial.thickness)
}

pub fn App.open_offer(edit self) {
  claim @book == old @book and @cursor == old @cursor
  claim if (old @dialog) is none and @dialog is some(:offer(offered)) {
    @would_deliver(offered.matched) >= @delivers()
      and if offered.rounded is :offered(rounded) { @would_deliver(rounded) >= @delivers() }
  }

  offer = matching.suggest(@book.value, @stack(), @cursor.layer) catch reason {
    return @say(reason.message)
  }

  @dialog = :offer(offer)
}

// The selected stack, as it would be with this trial's thickness.
pub fn App.stack_with(self, trial: Trial) -> Stack {
  claim result.layers == matching.resized(@stack(), @cursor.layer, trial.thickness)
  claim result.joints == @stack().joints

  var draft = copy @stack()
  draft.set_thickness(@cursor.layer, trial.thickness)
  draft
}

pub fn App.accept(edit self, trial: Trial) {
  // The stack becomes the one whose figures were shown, and nothing else changes.
  claim @stack() == (old self).stack_with(trial)
  claim @book.bands == old @book.bands and @book.materials == old @book.materials
  claim @book.stacks.without(old @cursor.stack) == (old @book.stacks).without(old @cursor.stack)

  claim @delivers() == (old self).would_deliver(trial)
  claim (old self).is_alike_above(self, old @cursor.layer)

  @dialog = none
  @set_thickness(trial.thickness)
}
