// Moving the cursor, painting, placing markers and changing paces.
part of app

// Tries an edit, and says why if it's refused.
fn App.change(edit self, take change: Change) {
  edited = change.applied_to(@survey.arena) catch refusal {
    @notice = "Not changed: {refusal.message}."
    return
  }

  if edited != @survey.arena { @apply_edit(change, Frozen.of(Survey.of(edited))) }
}

// The cursor stops at the edge of the map.
pub fn App.move_cursor(edit self, heading: Heading, distance: Size) {
  for _ in 0..distance {
    next = @cursor.shifted(heading.dx, heading.dy)
    if not @survey.arena.terrain.has(next) { return }
    @cursor = next
    if @is_pen_down { @paint(@brush) }
  }
}

// Paints the cell under the cursor, and keeps that paint on the brush.
pub fn App.paint(edit self, brush: Terrain) {
  @brush = brush
  @change(:paint(@cursor, brush))
}

// Paints a jump pad, or turns the one that's there.
pub fn App.paint_pad(edit self) {
  heading = if @survey.arena.terrain.at(@cursor) is :pad(current) {
    clockwise(current)
  } else {
    :east
  }

  @paint(:pad(heading))
}

pub fn App.toggle_pen(edit self) {
  @is_pen_down = not @is_pen_down
  if @is_pen_down { @paint(@brush) }
}

pub fn App.place_start(edit self, team: Team) { @change(:place(@cursor, :start(team))) }

pub fn App.place_prize(edit self) {
  @change(:place(@cursor, :prize(@survey.arena.unused_prize_name())))
}

pub fn App.remove_marker(edit self) { @change(:remove(@cursor)) }

// Moves the cursor to the prize after the one that it's on, or else to the first.
pub fn App.visit_next_prize(edit self) {
  prizes = @survey.arena.prizes()
  if prizes.is_empty() { return }
  next = if prizes.find_where(prize => prize.cell == @cursor) is some(at) { at + 1 } else { 0 }
  @cursor = prizes[next % prizes.size].cell
  @is_pen_down = false
}

pub fn App.adjust_pace(edit self, footing: Footing, ticks: Int) {
  var character = @survey.arena.characters[@character_index]
  character.adjust_pace(footing, ticks)
  @change(:set_character(@character_index, character))
}
