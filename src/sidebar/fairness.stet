// The Fairness panel: each character's verdict, the imbalance and the selected character's score.
import extra/term_ui as ui
import extra/tui { Run, Style }
import ../scene { Scene }
import ../score { Verdict }
import ../wording { tenths_text }
import ./lines { heading_style, list_entry, panel_width, put_scrolled, team_run }

const character_name_width = 12
const max_character_rows = 5

pub fn show(scene: Scene) {
  imbalance = [caption("Imbalance"), Run { text: tenths_text(scene.survey.imbalance()) }]
  ui.panel("Fairness", height: :fit, () => {
    characters(scene)
    ui.styled_text(imbalance, wraps: false)
    ui.separator()
    for line in summary_lines(scene) { ui.styled_text(line, wraps: false) }
  })
}

// How wide the panel has to be to show the selected character's score whole.
pub fn width(scene: Scene) -> Int { panel_width(summary_lines(scene)) }

fn characters(scene: Scene) {
  var lines = List<List<Run>>()
  for index, report in scene.survey.reports {
    name = list_entry(report.character.name, character_name_width, index == scene.character_index)
    lines.push([name, verdict_run(report.score.verdict())])
  }

  rows = min(lines.size, max_character_rows)
  ui.canvas(
    height: :fixed(rows),
    (edit frame) => put_scrolled(edit frame, lines, scene.character_index),
  )
}

fn summary_lines(scene: Scene) -> List<List<Run>> {
  report = scene.report()
  meeting = if report.meeting is some(first) { "at tick {first.ticks}" } else { "never" }
  [
    [caption("Ground"), tilt_run(report.score.ground)],
    [caption("Prizes"), tilt_run(report.score.prizes)],
    [caption("First meet"), Run { text: meeting }],
  ]
}

fn verdict_run(verdict: Verdict) -> Run {
  match verdict {
    :even => Run { text: "even", style: Style { color: :green, bold: true } }
    :favors(team) => team_run(team, "ahead")
    :split => Run { text: "split", style: Style { color: :yellow } }
  }
}

fn tilt_run(tilt: Int) -> Run {
  if tilt == 0 { return Run { text: "level" } }
  team_run(if tilt > 0 { :red } else { :blue }, "+{tenths_text(tilt.abs())}%")
}

fn caption(text: Str) -> Run {
  Run { text: " {text.pad_end(character_name_width)} ", style: heading_style }
}
