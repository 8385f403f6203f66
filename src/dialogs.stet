// The boxes that open over a page. While one is open, it takes every key.
import unicode
import extra/term_ui as ui
import extra/tui { Style }
import ./analysis { analyze }
import ./app { App, Picker, Prompt, Question }
import ./matching { Offer, Trial }
import ./paint { muted }
import ./power { Power }
import ./units
import ./wording

pub fn show(edit app: App) {
  dialog = app.dialog else return
  match dialog {
    :prompt(prompt) => prompt_dialog(edit app, prompt)
    :picker(picker) => picker_dialog(edit app, picker)
    :offer(offer) => offer_dialog(edit app, offer)
  }
}

fn footer(edit app: App, keys: Str) {
  ui.label("{keys}, Esc cancels", style: muted)
  if ui.is_pressed(:escape) { app.dialog = none }
}

fn prompt_title(app: App, question: Question) -> Text {
  wavelength = app.book.bands[app.cursor.band].wavelength
  match question {
    :thickness => "Thickness, such as 350 nm, 1.5 um or 0.2 mm"
    :new_stack => "Name for a copy of this stack"
    :stack_name => "Name of this stack"
    :new_band => "Wavelength of the new band, in nm"
    :new_material => "Name of the new material"
    :material_name(_) => "Name of this material"
    :voltage(_) => "Voltage of this material in V, or empty for none"
    :entry(:wavelength) => "Wavelength, in nm"
    :entry(:light) => "Light at {wavelength} nm, in whole units"
    :entry(:absorption(material)) =>
      "{app.book.materials[material].name} at {wavelength} nm, per cm"
  }
}

fn prompt_dialog(edit app: App, take prompt: Prompt) {
  ui.dialog("prompt", prompt_title(app, prompt.question), width: :fixed(56), () => {
    is_entered =
      ui.text_input("answer", edit prompt.typed, placeholder: app.present_answer(prompt.question))
    if not prompt.problem.is_empty() { ui.text(prompt.problem, style: Style { color: :red }) }
    app.dialog = :prompt(prompt)
    for key in prompt.question.answer_keys() {
      is_pressed = match key {
        :enter => is_entered
        :up => ui.is_pressed(:up)
        :down => ui.is_pressed(:down)
        :tab => ui.is_pressed(:tab)
        :shift_tab => ui.is_pressed(:tab, mods: :shift)
      }

      if is_pressed { app.answer(prompt, key) }
    }

    footer(edit app, "Enter accepts")
  })
}

fn picker_dialog(edit app: App, take picker: Picker) {
  title = match picker.purpose {
    :new_layer => "Material for a new layer below this one"
    :selected_layer => "Material of this layer"
  }

  ui.dialog("picker", title, () => {
    count = app.book.materials.size
    picker.material = ui.list(
      "materials",
      count,
      picker.material,
      height: :fixed(min(count, 10)),
      at => { ui.label(app.book.materials[at].name) },
    )

    if ui.is_pressed(:enter) { app.pick(picker) } else { app.dialog = :picker(picker) }
    footer(edit app, "Enter chooses")
  })
}

// A thickness that can be taken from the offer, and the key that takes it.
data Suggestion { title: Text, trial: Trial, key: tui.Key, key_name: Text }

// Also gives the reason, if there's no rounded one.
fn suggestions_in(offer: Offer) -> (List<Suggestion>, Text?) {
  matched = Suggestion { title: "Matched", trial: offer.matched, key: :enter, key_name: "Enter" }
  match offer.rounded {
    :offered(trial) =>
      ([matched, Suggestion { title: "Rounded", trial, key: :char('r'), key_name: "r" }], none)
    :round_already => ([matched], "{units.thickness(offer.matched.thickness)} is round already")
    :delivers_less(thickness) =>
      ([matched], "{units.thickness(thickness)} would deliver less than now")
  }
}

fn trial_row(title: Str, trial: Trial) -> List<Text> {
  [
    title,
    units.thickness(trial.thickness),
    units.current(trial.own),
    units.current(trial.others),
    units.current(trial.delivered()),
  ]
}

// The stack's power with the selected layer at this trial's thickness.
fn trial_power(app: App, trial: Trial) -> Text {
  stack = app.stack_with(trial)
  figures = Power(app.book.value, stack, analyze(app.book.value, stack)) catch reason {
    return "none, since {wording.why_no_power(app.book.value, reason)}"
  }

  "{units.power(figures.delivered)} mW/cm²"
}

// The lines of a table with a row for each of these trials, by its title.
fn currents_table(trials: [(Text, Trial)]) -> List<Text> {
  headings: List<Text> = ["", "Thickness", "This cell", "Weakest other", "Delivered"]
  rows = [headings] + trials.map(((title, trial)) => trial_row(title, trial))
  unicode.format_table(rows, [:left, :right, :right, :right, :right]).lines().map(line => "{line}")
}

// The offer's sentences wrap at this width, which keeps a reason for having no power to two rows.
// Only the table of very large currents is wider.
const offer_text_width = 62

// A box's border and padding, on both sides.
const frame_width = 4

fn offer_dialog(edit app: App, offer: Offer) {
  (suggestions, why_not_rounded) = suggestions_in(offer)
  now: (Text, Trial) = ("Now", offer.present)
  trials = [now] + suggestions.map(each => (each.title, each.trial))
  currents = currents_table(trials)

  var width = offer_text_width
  for line in currents { width = max(width, tui.display_width(line)) }

  heading = "Matching thickness for {app.book.materials[app.layer().material].name}"
  ui.dialog("offer", heading, width: :fixed(width + frame_width), () => {
    for line in currents { ui.label(line) }
    if why_not_rounded is some(reason) { ui.text("Rounded  none, since {reason}") }
    for (title, trial) in trials {
      label = "Power {title.lower_ascii()}:".pad_end("Power matched:".size)
      ui.text("{label} {trial_power(app, trial)}")
    }

    footer(edit app, suggestions.map(each => "{each.key_name} uses {each.title}").join(", "))
    for each in suggestions {
      if ui.is_pressed(each.key) { app.accept(each.trial) }
    }
  })
}
