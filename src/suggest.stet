// Finds nearby spots where a prize would be more evenly contested.
import ./grid { Cell }
import ./race { Race, drops_a_team, loses_no_team, narrows_gap }
import ./survey { Survey }

// A spot is nearby if it's at most this many columns and rows away.
pub const reach = 4
pub const max_suggestions = 3

// This says for itself what's nearby and what's free, so that one slip can't change both it and the
// code. The race is the selected character's.
pub spec fn is_candidate(survey: Survey, race: Race, prize: Cell, spot: Cell) -> Bool {
  -4 <= spot.x - prize.x <= 4
    and -4 <= spot.y - prize.y <= 4
    and survey.arena.terrain.has(spot)
    and survey.arena.terrain.at(spot) != :wall
    and not survey.arena.markers.has(spot)
    and narrows_gap(race.at(prize), race.at(spot))
    and every report in survey.reports {
      loses_no_team(report.race.at(prize), report.race.at(spot))
    }
}

data RankedSpot { spot: Cell, gap: Int, distance: Int }

// The most even spots come first, and among equals the nearest.
pub fn suggestions(survey: Survey, race: Race, prize: Cell) -> List<Cell> {
  require survey.arena.terrain.has(prize)
  claim never panics
  claim every spot in result { is_candidate(survey, race, prize, spot) }
  claim every spot: Cell {
    if is_candidate(survey, race, prize, spot) { result.size > 0 }
  }

  current = race.at(prize)
  if current.outcome() is :unreached { return [] }  // There's no gap to narrow.
  var ranked = nearby(prize).filter_map(spot => {
    if survey.arena.obstacle(spot) is not none { return none }
    if not race.at(spot).is_closer_than(current) or shuts_out(survey, prize, spot) { return none }
    RankedSpot { spot, gap: try race.at(spot).gap(), distance: squared_distance(prize, spot) }
  })

  ranked.sort_by(entry => (entry.gap, entry.distance))
  ranked.truncate(max_suggestions)
  ranked.map(entry => entry.spot)
}

// Whether any character, on either team, reaches the prize but not the spot.
fn shuts_out(survey: Survey, prize: Cell, spot: Cell) -> Bool {
  survey.reports.any(report => drops_a_team(report.race.at(prize), report.race.at(spot)))
}

pub fn nearby(center: Cell) -> List<Cell> {
  claim every cell: Cell {
    result.has(cell)
      == (-reach <= cell.x - center.x <= reach and -reach <= cell.y - center.y <= reach)
  }

  side = 2 * reach + 1
  cells =
    List.filled_by(side * side, index => center.shifted(index % side - reach, index / side - reach))
  prove every cell: Cell {
    if -reach <= cell.x - center.x <= reach and -reach <= cell.y - center.y <= reach {
      cells[(cell.y - center.y + reach) * side + cell.x - center.x + reach] == cell
    }
  }

  cells
}

pub fn squared_distance(a: Cell, b: Cell) -> Int {
  (dx, dy) = (a.x - b.x, a.y - b.y)
  dx * dx + dy * dy
}
