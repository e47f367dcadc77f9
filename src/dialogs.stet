// The dialogs that open over the map. While one is open, it takes every key.
import extra/term_ui as ui
import extra/tui { Style }
import ./app { App }
import ./movement { Footing }

pub fn show(edit app: App) {
  match app.dialog {
    none => {}
    some(:help) => help(edit app)
    some(:paces(selected)) => paces(edit app, selected)
  }
}

const help_text = """
  arrows      move the cursor, five cells with Shift
  g w m a     paint ground, wall ██, mud ░░ or water ≈≈
  j           paint a jump pad →→, or turn it
  Space       lower or lift the pen, which paints as you move
  r b p       place a Red start, a Blue start or a prize
  x           remove a start or a prize
  Tab         go to the next prize, and see fairer spots for it
  1 2 3       move that prize to a suggested spot
  f           find fixes that lower the imbalance, and preview them
  c C         select the next or previous character
  e           edit that character's speed
  u U         undo or redo
  s l q       save, load the file again, or quit

  ·  Red is first      -  Blue is first      =  a tie
  ●  the line where the teams meet           ✕  the first meeting

  Times are in ticks. A map is even if neither the ground nor the
  prizes tilt by over 3%, and split if they tilt opposite ways.
  The imbalance adds up every character's tilts beyond that 3%.

  A new map may have 1,048,576 cells at most, which is 1024 by 1024.
  """

fn help(edit app: App) {
  ui.dialog("help", "Help (Esc closes it)", width: :fixed(70), () => {
    for line in help_text.lines() { ui.label(line) }
    if ui.is_pressed(:escape) or ui.is_pressed(:enter) or ui.is_pressed(:char('?')) {
      app.dialog = none
    }
  })
}

fn paces(edit app: App, selected: Footing) {
  character = app.report().character
  ui.dialog("paces", "{character.name}: ticks for a step", width: :fixed(36), () => {
    for footing in Footing.all {
      pace = if character.pace(footing) is some(ticks) { "{ticks}" } else { "can't swim" }
      ui.label("{footing.name.pad_end(8)}{pace}", style: Style { reverse: footing == selected })
    }

    ui.label("↑↓ choose  ←→ change  Enter done", style: Style { dim: true })
    if ui.is_pressed(:up) { app.dialog = :paces(footing_after(selected, -1)) }
    if ui.is_pressed(:down) { app.dialog = :paces(footing_after(selected, 1)) }
    if ui.is_pressed(:left) { app.adjust_pace(selected, -1) }
    if ui.is_pressed(:right) { app.adjust_pace(selected, 1) }
    if ui.is_pressed(:enter) or ui.is_pressed(:escape) { app.dialog = none }
  })
}

fn footing_after(footing: Footing, places: Int) -> Footing {
  Footing.all[(Int(footing) + places).floor_mod(Footing.all.size)]
}
