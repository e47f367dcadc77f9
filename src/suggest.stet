// Finds nearby spots where a prize would be more evenly contested.
import ./distance { nearby, squared_distance }
import ./grid { Cell }
import ./race { Race, drops_a_team, loses_no_team, narrows_gap }
import ./survey { Survey }

pub const max_suggestions = 3

// This says for itself what's nearby and what's free, so that one slip can't change both it and the
// code. The race is the selected character's.
pub spec fn is_candidate(survey: Survey, race: Race, prize: Cell, spot: Cell) -> Bool {
  -4 <= spot.x - prize.x <= 4
    and -4 <= spot.y - prize.y <= 4
    and survey.arena.terrain.has(spot)
    and survey.arena.terrain.at(spot) != :wall
    and not survey.arena.markers.has(spot)
    and narrows_gap(race.at(prize), race.at(spot))
    and every report in survey.reports {
      loses_no_team(report.race.at(prize), report.race.at(spot))
    }
}

data RankedSpot { spot: Cell, gap: Int, distance: Int }

// The most even spots come first, and among equals the nearest.
pub fn suggestions(survey: Survey, race: Race, prize: Cell) -> List<Cell> {
  require survey.arena.terrain.has(prize)
  claim never panics
  claim every spot in result { is_candidate(survey, race, prize, spot) }
  claim every spot: Cell {
    if is_candidate(survey, race, prize, spot) { result.size > 0 }
  }

  current = race.at(prize)
  if current.outcome() is :unreached { return [] }  // There's no gap to narrow.
  var ranked = nearby(prize).filter_map(spot => {
    if survey.arena.obstacle(spot) is not none { return none }
    if not race.at(spot).is_closer_than(current) or shuts_out(survey, prize, spot) { return none }
    RankedSpot { spot, gap: try race.at(spot).gap(), distance: squared_distance(prize, spot) }
  })

  ranked.sort_by(entry => (entry.gap, entry.distance))
  ranked.truncate(max_suggestions)
  ranked.map(entry => entry.spot)
}

// Whether any character, on either team, reaches the prize but not the spot.
fn shuts_out(survey: Survey, prize: Cell, spot: Cell) -> Bool {
  survey.reports.any(report => drops_a_team(report.race.at(prize), report.race.at(spot)))
}
