// What the map and the sidebar show.
import ./app { App }
import ./grid { Cell }
import ./survey { Report, Survey }

pub data Scene {
  survey: Frozen<Survey>,
  character_index: Size,
  cursor: Cell,
  // The suggested spots for the prize under the cursor.
  spots: List<Cell>,
}

pub fn Scene.of(app: App) -> Scene {
  Scene {
    survey: app.survey,
    character_index: app.character_index,
    cursor: app.cursor,
    spots: app.suggestions(),
  }
}

// The results for the selected character.
pub fn Scene.report(self) -> read Report { @survey.reports[@character_index] }
