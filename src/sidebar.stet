// The two panels beside the map, and how much of the screen they take.
import extra/term_ui as ui
import ./board { columns_for_spots }
import ./scene { Scene }
import ./sidebar/fairness
import ./sidebar/lines { border_columns }
import ./sidebar/prizes { PrizeList }

const min_width = 30

// It's widened to fit its numbers and the prizes' names.
pub fn show(scene: Scene, screen_columns: Int) {
  room = screen_columns - border_columns  // It shares this with the map's cells.
  least_width = max(min_width, fairness.width(scene))

  // A name mustn't push a number off the screen, or a suggested spot's digit off the map.
  list = PrizeList.fit(scene, min(room, max(least_width, room - columns_for_spots(scene))))

  ui.column(width: :fixed(max(least_width, list.width)), () => {
    fairness.show(scene)
    prizes.show(list)
  })
}
