// The Prizes panel: when each team reaches each prize, and the suggested spots for one of them.
import extra/term_ui as ui
import extra/tui { Run, Style }
import ../arena { Prize }
import ../board { suggestion_style }
import ../race { Arrivals }
import ../scene { Scene }
import ../wording { min_number_width, min_prize_name_width, ticks_text, without_tabs }
import ./lines { heading_style, line_width, list_entry, panel_width, put_scrolled, team_run }

const max_prize_name_width = 16

// `focus` is the line to keep in view, and `width` is that of a panel that shows every line whole.
pub type PrizeList { heading: Run, lines: List<List<Run>>, focus: Int, pub readonly width: Int }

// How many columns each team's times take in that list.
data TimeWidths { red: Int, blue: Int }

pub fn show(list: PrizeList) { ui.panel("Prizes", height: :fill, () => prize_table(list)) }

fn prize_table(list: PrizeList) {
  if list.lines.is_empty() {
    return ui.text("Place starts with r and b, and prizes with p.", style: heading_style)
  }

  ui.label(list.heading.text, style: list.heading.style)
  ui.canvas((edit frame) => put_scrolled(edit frame, list.lines, list.focus))
}

// Shortens the names, as far as they go, if the list would be wider than `max_width`.
pub fn PrizeList.fit(scene: Scene, max_width: Int) -> PrizeList {
  prizes = scene.survey.arena.prizes()
  longest = prizes.map(prize => tui.display_width(without_tabs(prize.name))).max() else 0
  wanted = longest.clamp(min_prize_name_width, max_prize_name_width)
  list = prize_list(scene, prizes, wanted)
  fitting = max(wanted - (list.width - max_width), min_prize_name_width)
  if fitting < wanted { prize_list(scene, prizes, fitting) } else { list }
}

fn prize_list(scene: Scene, prizes: [Prize], name_columns: Size) -> PrizeList {
  padding = " ".repeat(name_columns - min_prize_name_width)
  widths = time_widths(scene, prizes)
  var lines = List<List<Run>>(), focus = 0
  for prize in prizes {
    is_selected = prize.cell == scene.cursor
    name = list_entry(without_tabs(prize.name), name_columns, is_selected)
    lines.push([name] + arrival_runs(scene.report().race.at(prize.cell), widths))
    if is_selected {
      focus = lines.size + 1  // Among its suggestions, so that they're in view too.
      if not scene.is_preview { lines.append(suggestion_lines(scene, padding, widths)) }
    }
  }

  heading = Run { text: "{padding}     {widths.align("Red", "Blue")}First", style: heading_style }
  width = max(panel_width([[heading]]), panel_width(lines))
  PrizeList { heading, lines, focus, width }
}

fn time_widths(scene: Scene, prizes: [Prize]) -> TimeWidths {
  var red = min_number_width, blue = min_number_width
  for cell in prizes.map(prize => prize.cell) + scene.spots {
    arrivals = scene.report().race.at(cell)
    red = max(red, ticks_text(arrivals.red).size)
    blue = max(blue, ticks_text(arrivals.blue).size)
  }

  TimeWidths { red, blue }
}

// The part of a row, or of the heading, between the name and the gap.
fn TimeWidths.align(self, red: Str, blue: Str) -> Text {
  "{red.pad_start(@red)} {blue.pad_start(@blue)}  "
}

fn suggestion_lines(scene: Scene, padding: Str, widths: TimeWidths) -> List<List<Run>> {
  var lines = List<List<Run>>()
  for index, spot in scene.spots {
    key: List<Run> = [
      Run { text: "  →" },
      Run { text: "{index + 1}", style: suggestion_style },
      Run { text: "{padding} " },
    ]
    lines.push(key + arrival_runs(scene.report().race.at(spot), widths))
  }

  if lines.is_empty() {
    [[Run { text: "  No better spot nearby.", style: heading_style }]]
  } else {
    lines
  }
}

fn arrival_runs(arrivals: Arrivals, widths: TimeWidths) -> List<Run> {
  times = widths.align(ticks_text(arrivals.red), ticks_text(arrivals.blue))
  lead = match arrivals.outcome() {
    :unreached => Run { text: "nobody", style: heading_style }
    :tie => Run { text: "tie", style: Style { color: :green } }
    :won(team) => team_run(team, if arrivals.gap() is some(gap) { "+{gap}" } else { "only" })
  }

  [Run { text: times }, lead]
}
