// The Prizes panel: when each team reaches each prize, and the suggested spots for one of them.
import extra/term_ui as ui
import extra/tui { Run, Style }
import ../arena { Prize }
import ../board { suggestion_style }
import ../race { Arrivals }
import ../scene { Scene }
import ../wording { min_number_width, min_prize_name_width, ticks_text, without_tabs }
import ./lines {
  entry_width, heading_style, line_width, list_entry, panel_width, put_scrolled, team_run,
}

const max_prize_name_width = 16

// `focus` is the line to keep in view, and `width` is that of a panel that shows every line whole.
pub type PrizeList { heading: Run, lines: List<List<Run>>, focus: Int, pub readonly width: Int }

// The widths that the heading and every row are laid out by, which is what keeps them in line.
data Columns { name: Size, red: Int, blue: Int }

pub fn show(list: PrizeList) { ui.panel("Prizes", height: :fill, () => prize_table(list)) }

fn prize_table(list: PrizeList) {
  if list.lines.is_empty() {
    return ui.text("Place starts with r and b, and prizes with p.", style: heading_style)
  }

  ui.label(list.heading.text, style: list.heading.style)
  ui.canvas((edit frame) => put_scrolled(edit frame, list.lines, list.focus))
}

// Shortens the names, as far as they go, if the list would be wider than `max_width`.
pub fn PrizeList.fit(scene: Scene, max_width: Int) -> PrizeList {
  prizes = scene.survey.arena.prizes()
  wanted = Columns.wanted(scene, prizes)
  list = PrizeList.of(scene, prizes, wanted)
  name = max(wanted.name - (list.width - max_width), min_prize_name_width)
  if name < wanted.name { PrizeList.of(scene, prizes, Columns { ..wanted, name }) } else { list }
}

fn PrizeList.of(scene: Scene, prizes: [Prize], columns: Columns) -> PrizeList {
  var lines = List<List<Run>>(), focus = 0
  for prize in prizes {
    is_selected = prize.cell == scene.cursor
    name = list_entry(without_tabs(prize.name), columns.name, is_selected)
    lines.push(columns.row([name], scene.report().race.at(prize.cell)))
    if is_selected {
      focus = lines.size + 1  // Among its suggestions, so that they're in view too.
      if not scene.is_preview { lines.append(suggestion_lines(scene, columns)) }
    }
  }

  heading = Run {
    text: "{columns.fill([])}{columns.times("Red", "Blue")}First",
    style: heading_style,
  }

  width = max(panel_width([[heading]]), panel_width(lines))
  PrizeList { heading, lines, focus, width }
}

fn suggestion_lines(scene: Scene, columns: Columns) -> List<List<Run>> {
  if scene.spots.is_empty() {
    return [[Run { text: "  No better spot nearby.", style: heading_style }]]
  }

  var lines = List<List<Run>>()
  for index, spot in scene.spots {
    key: List<Run> = [Run { text: "  →" }, Run { text: "{index + 1}", style: suggestion_style }]
    label = key + [Run { text: columns.fill(key) }]
    lines.push(columns.row(label, scene.report().race.at(spot)))
  }

  lines
}

// Wide enough for every time, and for every name up to the limit.
fn Columns.wanted(scene: Scene, prizes: [Prize]) -> Columns {
  var red = min_number_width, blue = min_number_width
  for cell in prizes.map(prize => prize.cell) + scene.spots {
    arrivals = scene.report().race.at(cell)
    red = max(red, ticks_text(arrivals.red).size)
    blue = max(blue, ticks_text(arrivals.blue).size)
  }

  longest = prizes.map(prize => tui.display_width(without_tabs(prize.name))).max() else 0
  Columns { name: longest.clamp(min_prize_name_width, max_prize_name_width), red, blue }
}

// The label is a prize's entry, or something else that's been made as wide.
fn Columns.row(self, label: [Run], arrivals: Arrivals) -> List<Run> {
  times = @times(ticks_text(arrivals.red), ticks_text(arrivals.blue))
  label + [Run { text: times }, lead_run(arrivals)]
}

// The spaces that make a label as wide as a prize's entry.
fn Columns.fill(self, label: [Run]) -> Text { " ".repeat(entry_width(@name) - line_width(label)) }

// The part of a row, or of the heading, between the label and the gap.
fn Columns.times(self, red: Str, blue: Str) -> Text {
  "{red.pad_start(@red)} {blue.pad_start(@blue)}  "
}

// Who's first, and by how much.
fn lead_run(arrivals: Arrivals) -> Run {
  match arrivals.outcome() {
    :unreached => Run { text: "nobody", style: heading_style }
    :tie => Run { text: "tie", style: Style { color: :green } }
    :won(team) => team_run(team, if arrivals.gap() is some(gap) { "+{gap}" } else { "only" })
  }
}
