// The rules for moving, as NOTES.md gives them. Nothing here runs in the program.
//
// They have their own numbers and directions, and call none of movement's helpers, so that one slip
// can't change both the code and the rules that it's proved against.
import ./grid { Cell, Grid }
import ./movement { Character }
import ./terrain { Terrain }

// Whether the character can get from one cell to the other in one move that takes these ticks.
pub spec fn is_legal_move(
  map: Grid<Terrain>,
  character: Character,
  from: Cell,
  to: Cell,
  ticks: Int,
) -> Bool {
  if not map.has(from) or not can_stand(map, character, to) { return false }
  pace = if map.at(to) is :mud {
    character.mud
  } else if map.at(to) is :water and character.water is some(swimming) {
    swimming
  } else {
    character.ground
  }

  has_open_corner = can_stand(map, character, Cell { x: from.x, y: to.y })
    or can_stand(map, character, Cell { x: to.x, y: from.y })
  match (to.x - from.x, to.y - from.y) {
    (-1 | 1, 0) | (0, -1 | 1) => ticks == pace
    // The fewest whole ticks that are at least 1.4 times the pace.
    (-1 | 1, -1 | 1) => has_open_corner and 10 * (ticks - 1) < 14 * pace <= 10 * ticks
    (0, -4) => map.at(from) == :pad(:north) and ticks == 12
    (4, 0) => map.at(from) == :pad(:east) and ticks == 12
    (0, 4) => map.at(from) == :pad(:south) and ticks == 12
    (-4, 0) => map.at(from) == :pad(:west) and ticks == 12
    else => false
  }
}

pub spec fn can_stand(map: Grid<Terrain>, character: Character, cell: Cell) -> Bool {
  map.has(cell)
    and map.at(cell) != :wall
    and (map.at(cell) != :water or character.water is not none)
}
