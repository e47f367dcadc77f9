// Finds how soon a character can reach each cell, from the nearest of a team's starting points.
import ./grid { Cell, Grid }
import ./movement { Character, max_move_ticks, move_offsets, move_ticks }
import ./terrain { Terrain }

part proofs/arrival

// Whether some path of legal moves leads from a start to the cell in exactly this many ticks.
pub spec fn can_arrive(
  map: Grid<Terrain>,
  character: Character,
  starts: [Cell],
  cell: Cell,
  ticks: Int,
) -> Bool {
  decreases ticks

  if ticks <= 0 { return ticks == 0 and starts.has(cell) }
  any from: Cell {
    move_ticks(map, character, from, cell) is some(last)
      and last <= ticks
      and can_arrive(map, character, starts, from, ticks - last)
  }
}

// A quickest path visits each of under 2^32 cells once at most, and a move takes under 2^17 ticks.
pub type Ticks = Int where 0 <= it <= 1 << 50

pub type Times { ticks: Grid<Ticks?> }

// Returns none for a cell that can't be reached.
pub fn Times.at(self, cell: Cell) -> Ticks? {
  if @ticks.has(cell) { @ticks.at(cell) } else { none }
}

// Each time is that of a real path, and no path is quicker or leads to a cell that has no time.
pub spec fn Times.is_exact(self, map: Grid<Terrain>, character: Character, starts: [Cell]) -> Bool {
  (every cell: Cell {
    if @at(cell) is some(ticks) { can_arrive(map, character, starts, cell, ticks) }
  })
    and every cell: Cell {
      every ticks: Int {
        if can_arrive(map, character, starts, cell, ticks) { @is_reached_by(cell, ticks) }
      }
    }
}

pub spec fn Times.is_reached_by(self, cell: Cell, ticks: Int) -> Bool {
  @at(cell) is some(best) and best <= ticks
}

data Visit { cell: Cell, ticks: Ticks }

fn is_sooner(a: Visit, b: Visit) -> Bool { a.ticks < b.ticks }

// Dijkstra's algorithm. `waiting` has the cells whose moves haven't been tried from their best
// time.
type PathFinder { times: Times, waiting: Heap<Visit> }

// Records a path to the cell, if it's the quickest so far.
fn PathFinder.offer(edit self, cell: Cell, ticks: Ticks) {
  require @times.ticks.has(cell)
  claim @times.ticks.width == old @times.ticks.width, @times.ticks.height == old @times.ticks.height
  claim @times.is_reached_by(cell, ticks)
  claim every other: Cell {
    @times.at(other) == (old @times).at(other)
      or (other == cell
        and @times.at(cell) == ticks
        and not (old @times).is_reached_by(cell, ticks)
        and @is_waiting(cell))
  }

  claim every other: Cell {
    if (old self).is_waiting(other) { @is_waiting(other) }
  }

  claim @times.reached_cells() == (old @times).reached_cells() + Int((old @times).at(cell) is none)
  claim @work_left() <= (old self).work_left()

  if @times.at(cell) is some(best) and best <= ticks { return }
  @times.ticks.set(cell, ticks)
  @waiting.push(Visit { cell, ticks }, is_sooner)
}

pub fn arrival_times(map: Grid<Terrain>, character: Character, starts: [Cell]) -> Times {
  require starts.all(start => map.has(start))
  claim never panics
  claim terminates
  claim result.is_exact(map, character, starts)

  unreached: Ticks? = none
  var finder = PathFinder {
    times: Times { ticks: Grid.filled(map.width, map.height, unreached) },
    waiting: Heap(),
  }

  for start in starts {
    // Each start waits to have its moves tried, which is what the loop below begins from.
    invariant every cell: Cell { finder.is_on_track(map, character, cell) }

    finder.offer(start, 0)
  }

  loop {
    // Every time is that of a real path, and every cell's moves have been tried or will be. So once
    // nothing is waiting, no path can improve on any time.
    invariant finder.times.is_sound(map, character, starts) and finder.times.has_starts(starts)
    invariant every cell: Cell { finder.is_on_track(map, character, cell) }
    invariant finder.times.is_bounded()
    decreases finder.work_left()

    visit = finder.waiting.pop(is_sooner) else break
    if finder.times.at(visit.cell) != visit.ticks { continue }  // A quicker path was found since.
    spec work_left = finder.work_left()
    for done, (dx, dy) in move_offsets {
      invariant finder.times.is_bounded() and finder.work_left() <= work_left
      invariant finder.times.is_sound(map, character, starts)
      invariant finder.times.at(visit.cell) == visit.ticks
      invariant every cell: Cell {
        cell == visit.cell or finder.is_on_track(map, character, cell)
      }

      invariant every to: Cell {
        if move_offsets[..done].any(
          ((x, y)) => to.x == visit.cell.x + x and to.y == visit.cell.y + y
        ) {
          finder.times.is_tried(map, character, visit.cell, to)
        }
      }

      next = visit.cell.shifted(dx, dy)
      if move_ticks(map, character, visit.cell, next) is some(ticks) {
        finder.offer(next, visit.ticks + ticks)
      }
    }
  }

  prove finder.times.is_exact(map, character, starts) by {
    finished_times_are_exact(finder.times, map, character, starts)
  }

  finder.times
}
