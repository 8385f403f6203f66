// The boxes that open over a page. While one is open, it takes every key.
import unicode
import extra/term_ui as ui
import extra/tui { Style }
import ./analysis { analyze }
import ./app { App, Picker, Prompt, Question }
import ./matching { Offer, Trial }
import ./paint { muted }
import ./power { Power }
import ./units
import ./wording

pub fn show(edit app: App) {
  dialog = app.dialog else return
  match dialog {
    :prompt(prompt) => prompt_dialog(edit app, prompt)
    :picker(picker) => picker_dialog(edit app, picker)
    :offer(offer) => offer_dialog(edit app, offer)
  }
}

fn footer(edit app: App, action: Str) {
  ui.label("Enter {action}, Esc cancels", style: muted)
  if ui.is_pressed(:escape) { app.dialog = none }
}

fn prompt_title(app: App, question: Question) -> Text {
  wavelength = app.book.bands[app.cursor.band].wavelength
  match question {
    :thickness => "Thickness, such as 350 nm, 1.5 um or 0.2 mm"
    :new_stack => "Name for a copy of this stack"
    :stack_name => "Name of this stack"
    :new_band => "Wavelength of the new band, in nm"
    :new_material => "Name of the new material"
    :material_name(_) => "Name of this material"
    :voltage(_) => "Voltage of this material in V, or empty for none"
    :entry(:wavelength) => "Wavelength, in nm"
    :entry(:light) => "Light at {wavelength} nm, in whole units"
    :entry(:absorption(material)) =>
      "{app.book.materials[material].name} at {wavelength} nm, per cm"
  }
}

fn prompt_dialog(edit app: App, take prompt: Prompt) {
  ui.dialog("prompt", prompt_title(app, prompt.question), width: :fixed(56), () => {
    is_entered =
      ui.text_input("answer", edit prompt.typed, placeholder: app.present_answer(prompt.question))
    if not prompt.problem.is_empty() { ui.text(prompt.problem, style: Style { color: :red }) }
    app.dialog = :prompt(prompt)
    for key in prompt.question.answer_keys() {
      is_pressed = match key {
        :enter => is_entered
        :up => ui.is_pressed(:up)
        :down => ui.is_pressed(:down)
        :tab => ui.is_pressed(:tab)
        :shift_tab => ui.is_pressed(:tab, mods: :shift)
      }

      if is_pressed { app.answer(prompt, key) }
    }

    footer(edit app, "accepts")
  })
}

fn picker_dialog(edit app: App, take picker: Picker) {
  title = match picker.purpose {
    :new_layer => "Material for a new layer below this one"
    :selected_layer => "Material of this layer"
  }

  ui.dialog("picker", title, () => {
    count = app.book.materials.size
    picker.material = ui.list(
      "materials",
      count,
      picker.material,
      height: :fixed(min(count, 10)),
      at => { ui.label(app.book.materials[at].name) },
    )

    if ui.is_pressed(:enter) { app.pick(picker) } else { app.dialog = :picker(picker) }
    footer(edit app, "chooses")
  })
}

fn trial_row(title: Str, trial: Trial) -> List<Text> {
  [
    title,
    units.thickness(trial.thickness),
    units.current(trial.own),
    units.current(trial.others),
    units.current(trial.delivered()),
  ]
}

// The stack's power with the selected layer at this trial's thickness.
fn trial_power(app: App, trial: Trial) -> Text {
  stack = app.stack_with(trial)
  figures = Power(app.book.value, stack, analyze(app.book.value, stack)) catch reason {
    return "none, since {wording.why_no_power(app.book.value, reason)}"
  }

  "{units.power(figures.delivered)} mW/cm²"
}

fn offer_table(offer: Offer) -> Text {
  var rows: List<List<Text>> = [
    ["", "Thickness", "This cell", "Weakest other", "Delivered"],
    trial_row("Now", offer.present),
    trial_row("Matched", offer.matched),
  ]

  if offer.rounded is :offered(trial) { rows.push(trial_row("Rounded", trial)) }
  unicode.format_table(rows, [:left, :right, :right, :right, :right])
}

// The box only grows for large currents. Its border and padding take four columns.
fn offer_width(currents: Str) -> Size {
  (headings, _) = currents.cut('\n')
  max(tui.display_width(headings) + 4, 66)
}

fn offer_dialog(edit app: App, offer: Offer) {
  title = "Matching thickness for {app.book.materials[app.layer().material].name}"
  currents = offer_table(offer)
  ui.dialog("offer", title, width: :fixed(offer_width(currents)), () => {
    for line in currents.lines() { ui.label(line) }
    match offer.rounded {
      :offered(_) => {}
      :round_already =>
        ui.text("Rounded  none, since {units.thickness(offer.matched.thickness)} is round already")
      :delivers_less(thickness) =>
        ui.text("Rounded  none, since {units.thickness(thickness)} would deliver less than now")
    }

    ui.text("Power now:     {trial_power(app, offer.present)}")
    ui.text("Power matched: {trial_power(app, offer.matched)}")
    if offer.rounded is :offered(rounded) {
      ui.text("Power rounded: {trial_power(app, rounded)}")
      footer(edit app, "uses Matched, r uses Rounded")
      if ui.is_pressed(:char('r')) { app.accept(rounded) }
    } else {
      footer(edit app, "uses Matched")
    }

    if ui.is_pressed(:enter) { app.accept(offer.matched) }
  })
}
