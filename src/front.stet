// Where the teams meet.
import ./grid { Cell }
import ./race { Arrivals, Race }
import ./terrain { Heading }

// The line runs wherever two outcomes border each other. It's drawn on the side where the race is
// closer, which keeps it one cell thick, or on both if they're equally close, which favors neither.
pub fn is_on_line(race: Race, cell: Cell) -> Bool {
  here = race.at(cell)
  if here.outcome() is :unreached { return false }
  Heading.all.any(heading => {
    beside = race.at(cell.shifted(heading.dx, heading.dy))
    beside.outcome() != :unreached
      and beside.outcome() != here.outcome()
      and not beside.is_closer_than(here)
  })
}

// The first tick at which both teams can have reached the cell.
fn meeting_ticks(arrivals: Arrivals) -> Int? { max(try arrivals.red, try arrivals.blue) }

// The soonest that the teams can be on the same cell, and everywhere that can happen.
pub data Meeting { ticks: Int, cells: Set<Cell> }

// Returns none if none of the cells can be reached by both teams.
pub fn first_meeting(race: Race, cells: [Cell]) -> Meeting? {
  ticks = try cells.filter_map(cell => meeting_ticks(race.at(cell))).min()
  Meeting { ticks, cells: Set.of(cells.filter(cell => meeting_ticks(race.at(cell)) == ticks)) }
}
