// The dialogs that open over the map. While one is open, it takes every key.
import extra/term_ui as ui
import extra/tui { Style }
import ./app { App }
import ./movement { Footing }

pub fn show(edit app: App) {
  match app.dialog {
    none => {}
    some(:paces(selected)) => paces(edit app, selected)
  }
}

fn paces(edit app: App, selected: Footing) {
  character = app.report().character
  ui.dialog("paces", "{character.name}: ticks for a step", width: :fixed(36), () => {
    for footing in Footing.all {
      pace = if character.pace(footing) is some(ticks) { "{ticks}" } else { "can't swim" }
      ui.label("{footing.name.pad_end(8)}{pace}", style: Style { reverse: footing == selected })
    }

    ui.label("↑↓ choose  ←→ change  Enter done", style: Style { dim: true })
    if ui.is_pressed(:up) { app.dialog = :paces(footing_after(selected, -1)) }
    if ui.is_pressed(:down) { app.dialog = :paces(footing_after(selected, 1)) }
    if ui.is_pressed(:left) { app.adjust_pace(selected, -1) }
    if ui.is_pressed(:right) { app.adjust_pace(selected, 1) }
    if ui.is_pressed(:enter) or ui.is_pressed(:escape) { app.dialog = none }
  })
}

fn footing_after(footing: Footing, places: Int) -> Footing {
  Footing.all[(Int(footing) + places).floor_mod(Footing.all.size)]
}
