// Where the teams meet.
import ./grid { Cell, Grid }
import ./race { Arrivals, Race, narrows_gap }
import ./terrain { Heading, Terrain }

// The two cells share an edge, and someone reaches each, but their races end differently.
pub spec fn is_border(race: Race, cell: Cell, beside: Cell) -> Bool {
  (beside.x - cell.x, beside.y - cell.y) is (-1 | 1, 0) | (0, -1 | 1)
    and race.at(cell).outcome() != :unreached
    and race.at(beside).outcome() != :unreached
    and race.at(cell).outcome() != race.at(beside).outcome()
}

// The line runs wherever two outcomes border each other. It's drawn on the side where the race is
// closer, which keeps it one cell thick, or on both if they're equally close, which favors neither.
pub fn is_on_line(race: Race, cell: Cell) -> Bool {
  claim never panics
  claim result == any beside: Cell {
    is_border(race, cell, beside) and not narrows_gap(race.at(cell), race.at(beside))
  }

  here = race.at(cell)
  if here.outcome() is :unreached { return false }
  Heading.all.any(heading => {
    beside = race.at(cell.shifted(heading.dx, heading.dy))
    beside.outcome() != :unreached
      and beside.outcome() != here.outcome()
      and not beside.is_closer_than(here)
  })
}

// No straight step leads from one team's ground onto the other's without touching the line. A
// diagonal step or a jump may.
pub proof fn line_has_no_hole(race: Race, cell: Cell, beside: Cell) {
  require is_border(race, cell, beside)
  claim is_on_line(race, cell) or is_on_line(race, beside)
}

// The line would be in the same place if the teams changed sides.
pub proof fn line_favors_neither(race: Race, swapped: Race, cell: Cell) {
  require identical(swapped.red, race.blue), identical(swapped.blue, race.red)
  claim is_on_line(swapped, cell) == is_on_line(race, cell)
}

// The first tick at which both teams can have reached the cell.
fn meeting_ticks(arrivals: Arrivals) -> Int? { max(try arrivals.red, try arrivals.blue) }

// The soonest that the teams can be on the same cell, and everywhere that can happen.
pub data Meeting { ticks: Int, cells: Set<Cell> }

// Whoever is early can wait there for the other.
pub spec fn can_meet(race: Race, cell: Cell, ticks: Int) -> Bool {
  race.red.is_reached_by(cell, ticks) and race.blue.is_reached_by(cell, ticks)
}

// The teams can't meet on the map any sooner, and just the cells where they can by then are listed.
// There's no meeting only if they never can.
pub spec fn is_first_meeting(meeting: Meeting?, race: Race, map: Grid<Terrain>) -> Bool {
  first = meeting else return every cell: Cell {
    if map.has(cell) { race.red.at(cell) is none or race.blue.at(cell) is none }
  }

  (any cell: Cell { first.cells.has(cell) })
    and (every cell: Cell {
      not (map.has(cell) and can_meet(race, cell, first.ticks - 1))
    })
    and every cell: Cell {
      first.cells.has(cell) == (map.has(cell) and can_meet(race, cell, first.ticks))
    }
}

// Returns none if no cell can be reached by both teams.
pub fn first_meeting(race: Race, map: Grid<Terrain>) -> Meeting? {
  claim is_first_meeting(result, race, map)

  cells = map.cells()
  ticks = try cells.filter_map(cell => meeting_ticks(race.at(cell))).min()
  Meeting { ticks, cells: Set.of(cells.filter(cell => meeting_ticks(race.at(cell)) == ticks)) }
}
