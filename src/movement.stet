// The moves that a character may make, and how many ticks each one takes.
import json { Json }
import ./grid { Cell, Grid }
import ./move_rules { is_legal_move }
import ./terrain { Terrain }

// The ticks that it takes to step onto a cell, so a lower pace is faster.
pub type Pace = Int where 1 <= it <= 0xffff

// A character with no pace for water can't swim.
pub data Character { name: Text, ground: Pace, mud: Pace, water: Pace? }

pub Character is Json { writes_null = true }

// A jump pad throws every character this many cells, in this many ticks.
pub const jump_cells = 4
pub const jump_ticks = 12

// No move takes longer, even a diagonal at the slowest pace.
pub const max_move_ticks = 1 << 17

// Every place that one move could lead to, relative to where it starts.
pub const move_offsets: [(Int, Int); 12] = [
  (-1, -1),
  (0, -1),
  (1, -1),
  (-1, 0),
  (1, 0),
  (-1, 1),
  (0, 1),
  (1, 1),
  (0, -jump_cells),
  (jump_cells, 0),
  (0, jump_cells),
  (-jump_cells, 0),
]

// Returns none where the character can't stand.
pub fn Character.pace_on(self, terrain: Terrain) -> Pace? {
  match terrain {
    :ground | :pad(_) => @ground
    :mud => @mud
    :water => @water
    :wall => none
  }
}

// The terrains that a character has a pace for.
pub type Footing = ground | mud | water

pub fn Character.pace(self, footing: Footing) -> Pace? {
  match footing {
    :ground => @ground
    :mud => @mud
    :water => @water
  }
}

// A pace that would leave its range stays as it is, except that 0 in water means not swimming.
pub fn Character.adjust_pace(edit self, footing: Footing, ticks: Int) {
  wanted = (@pace(footing) else 0) + ticks
  if footing is :water and wanted == 0 { @water = none }
  pace = Pace.of(wanted) else return
  match footing {
    :ground => @ground = pace
    :mud => @mud = pace
    :water => @water = pace
  }
}

// Returns the ticks for a single step or jump, or none if no legal move joins the two cells.
pub fn move_ticks(map: Grid<Terrain>, character: Character, from: Cell, to: Cell) -> Int? {
  claim never panics

  // It allows every legal move and no other, and charges just what the rules say.
  claim every ticks: Int {
    (result == ticks) == is_legal_move(map, character, from, to, ticks)
  }

  claim if result is some(ticks) {
    1 <= ticks <= max_move_ticks and map.has(from) and map.has(to)
  }

  claim if result is not none {
    move_offsets.any(((dx, dy)) => to.x == from.x + dx and to.y == from.y + dy)
  }

  // Nobody enters a wall, or squeezes diagonally between two that touch.
  claim if result is not none { map.at(to) != :wall }
  claim if result is not none and from.x != to.x and from.y != to.y {
    map.at(Cell { x: from.x, y: to.y }) != :wall or map.at(Cell { x: to.x, y: from.y }) != :wall
  }

  // Someone who can't swim never enters the water.
  claim if result is not none and character.water is none { map.at(to) != :water }

  // Only a jump pad lets anyone skip a cell.
  claim if result is not none and map.at(from) is not :pad(_) {
    -1 <= to.x - from.x <= 1 and -1 <= to.y - from.y <= 1
  }

  if not map.has(from) or not map.has(to) { return none }
  pace = try character.pace_on(map.at(to))
  dx = to.x - from.x
  dy = to.y - from.y
  match (dx.abs(), dy.abs()) {
    (1, 0) | (0, 1) => pace
    (1, 1) => if is_squeeze(map, character, from, to) { none } else { diagonal_ticks(pace) }
    else => if is_jump(map.at(from), dx, dy) { jump_ticks } else { none }
  }
}

// Water counts as a wall for a character who can't swim, or a diagonal river wouldn't stop them.
fn is_squeeze(map: Grid<Terrain>, character: Character, from: Cell, to: Cell) -> Bool {
  character.pace_on(map.at(Cell { x: from.x, y: to.y })) is none
    and character.pace_on(map.at(Cell { x: to.x, y: from.y })) is none
}

// A diagonal is 1.4 times as long as a straight step, rounded up to a whole tick.
fn diagonal_ticks(pace: Pace) -> Int { (pace * 7).ceil_div(5) }

fn is_jump(takeoff: Terrain, dx: Int, dy: Int) -> Bool {
  takeoff is :pad(heading) and dx == heading.dx * jump_cells and dy == heading.dy * jump_cells
}
