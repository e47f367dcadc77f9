// What the map and the sidebar show, which is her own map unless a fix is being previewed.
import ./app { App }
import ./grid { Cell }
import ./survey { Report, Survey }

pub data Scene {
  survey: Frozen<Survey>,
  character_index: Size,
  cursor: Cell,
  // The suggested spots for the prize under the cursor.
  spots: List<Cell>,
  is_preview: Bool = false,
}

pub fn Scene.of(app: App) -> Scene {
  if app.previewed_fix() is some(fix) {
    return Scene {
      survey: fix.after,
      character_index: app.character_index,
      cursor: fix.tweak.new_cell(),
      spots: [],
      is_preview: true,
    }
  }

  Scene {
    survey: app.survey,
    character_index: app.character_index,
    cursor: app.cursor,
    spots: app.suggestions(),
  }
}

// The results for the selected character.
pub fn Scene.report(self) -> read Report { @survey.reports[@character_index] }
