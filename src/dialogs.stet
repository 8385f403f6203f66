// The boxes that open over a page. While one is open, it takes every key.
import extra/term_ui as ui
import extra/tui { Style }
import ./app { App, Picker, Prompt }
import ./paint { muted }

pub fn show(edit app: App) {
  dialog = app.dialog else return
  match dialog {
    :prompt(prompt) => prompt_dialog(edit app, prompt)
    :picker(picker) => picker_dialog(edit app, picker)
  }
}

fn footer(edit app: App, action: Str) {
  ui.label("Enter {action}, Esc cancels", style: muted)
  if ui.is_pressed(:escape) { app.dialog = none }
}

fn prompt_dialog(edit app: App, take prompt: Prompt) {
  ui.dialog("prompt", prompt.question.title, width: :fixed(56), () => {
    is_entered =
      ui.text_input("answer", edit prompt.typed, placeholder: app.present_answer(prompt.question))
    if not prompt.problem.is_empty() { ui.text(prompt.problem, style: Style { color: :red }) }
    if is_entered { app.answer(prompt) } else { app.dialog = :prompt(prompt) }
    footer(edit app, "accepts")
  })
}

fn picker_dialog(edit app: App, take picker: Picker) {
  title = match picker.purpose {
    :new_layer => "Material for a new layer below this one"
    :selected_layer => "Material of this layer"
  }

  ui.dialog("picker", title, () => {
    count = app.book.materials.size
    picker.material = ui.list(
      "materials",
      count,
      picker.material,
      height: :fixed(min(count, 10)),
      at => { ui.label(app.book.materials[at].name) },
    )

    if ui.is_pressed(:enter) { app.pick(picker) } else { app.dialog = :picker(picker) }
    footer(edit app, "chooses")
  })
}
