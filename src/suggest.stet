// Finds nearby spots where a prize would be more evenly contested.
import ./arena { Arena }
import ./grid { Cell }
import ./race { Race, narrows_gap }

// A spot is nearby if it's at most this many columns and rows away.
pub const reach = 4
pub const max_suggestions = 3

// This says for itself what's nearby and what's free, so that one slip can't change both it and the
// code.
pub spec fn is_candidate(arena: Arena, race: Race, prize: Cell, spot: Cell) -> Bool {
  -4 <= spot.x - prize.x <= 4
    and -4 <= spot.y - prize.y <= 4
    and arena.terrain.has(spot)
    and arena.terrain.at(spot) != :wall
    and not arena.markers.has(spot)
    and narrows_gap(race.at(prize), race.at(spot))
}

data RankedSpot { spot: Cell, gap: Int, distance: Int }

// The most even spots come first, and among equals the nearest.
pub fn suggestions(arena: Arena, race: Race, prize: Cell) -> List<Cell> {
  require arena.terrain.has(prize)
  claim never panics
  claim every spot in result { is_candidate(arena, race, prize, spot) }
  claim every spot: Cell {
    if is_candidate(arena, race, prize, spot) { result.size > 0 }
  }

  current = race.at(prize)
  if current.outcome() is :unreached { return [] }  // There's no gap to narrow.
  var ranked = nearby(prize).filter_map(spot => {
    if arena.obstacle(spot) is not none or not race.at(spot).is_closer_than(current) { return none }
    RankedSpot { spot, gap: try race.at(spot).gap(), distance: squared_distance(prize, spot) }
  })

  ranked.sort_by(entry => (entry.gap, entry.distance))
  ranked.truncate(max_suggestions)
  ranked.map(entry => entry.spot)
}

pub fn nearby(center: Cell) -> List<Cell> {
  claim every cell: Cell {
    result.has(cell)
      == (-reach <= cell.x - center.x <= reach and -reach <= cell.y - center.y <= reach)
  }

  side = 2 * reach + 1
  cells =
    List.filled_by(side * side, index => center.shifted(index % side - reach, index / side - reach))
  prove every cell: Cell {
    if -reach <= cell.x - center.x <= reach and -reach <= cell.y - center.y <= reach {
      cells[(cell.y - center.y + reach) * side + cell.x - center.x + reach] == cell
    }
  }

  cells
}

pub fn squared_distance(a: Cell, b: Cell) -> Int {
  (dx, dy) = (a.x - b.x, a.y - b.y)
  dx * dx + dy * dy
}
