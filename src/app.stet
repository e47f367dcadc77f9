// The editor's state, and what the designer can do to it. It knows nothing about the screen.
import ./arena { Arena, Marker, Refusal, Team }
import ./grid { Cell }
import ./terrain { Heading, Terrain, clockwise }

pub type App {
  pub readonly arena: Arena,
  pub readonly cursor: Cell,
  pub readonly brush: Terrain = :wall,
  // While the pen is down, the cursor paints each cell that it moves onto.
  pub readonly is_pen_down: Bool = false,
  // What came of the last key, such as why it did nothing.
  pub notice: Text = "",
}

pub fn App.new(take arena: Arena) -> App {
  cursor = Cell { x: arena.terrain.width / 2, y: arena.terrain.height / 2 }
  App { arena, cursor }
}

// Every edit to the map goes through here.
fn App.change(edit self, apply: fn(edit Arena) fails Refusal) {
  var edited = @arena
  apply(edit edited) catch refusal {
    @notice = "Not changed: {refusal.message}."
    return
  }

  @arena = edited
}

// The cursor stops at the edge of the map.
pub fn App.move_cursor(edit self, heading: Heading, distance: Size) {
  for _ in 0..distance {
    next = @cursor.shifted(heading.dx, heading.dy)
    if not @arena.terrain.has(next) { return }
    @cursor = next
    if @is_pen_down { @paint(@brush) }
  }
}

// Paints the cell under the cursor, and keeps that paint on the brush.
pub fn App.paint(edit self, brush: Terrain) {
  @brush = brush
  cell = @cursor
  @change((edit arena) => arena.paint(cell, brush))
}

// Paints a jump pad, or turns the one that's there.
pub fn App.paint_pad(edit self) {
  heading = if @arena.terrain.at(@cursor) is :pad(current) { clockwise(current) } else { :east }
  @paint(:pad(heading))
}

pub fn App.toggle_pen(edit self) {
  @is_pen_down = not @is_pen_down
  if @is_pen_down { @paint(@brush) }
}

pub fn App.place_start(edit self, team: Team) { @place(:start(team)) }

pub fn App.place_prize(edit self) { @place(:prize(@arena.unused_prize_name())) }

fn App.place(edit self, marker: Marker) {
  cell = @cursor
  @change((edit arena) => arena.place(cell, marker))
}

pub fn App.remove_marker(edit self) {
  cell = @cursor
  @change((edit arena) => arena.remove_marker(cell))
}
