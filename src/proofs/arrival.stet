// Why the path finder ends, and why its times are exact and never overflow.
part of arrival

// Every time so far is that of a real path.
spec fn Times.is_sound(self, map: Grid<Terrain>, character: Character, starts: [Cell]) -> Bool {
  @ticks.width == map.width and @ticks.height == map.height and every cell: Cell {
    if @at(cell) is some(ticks) { can_arrive(map, character, starts, cell, ticks) }
  }
}

spec fn Times.has_starts(self, starts: [Cell]) -> Bool {
  every start in starts { @is_reached_by(start, 0) }
}

// This move can't improve on the time at its end.
spec fn Times.is_tried(
  self,
  map: Grid<Terrain>,
  character: Character,
  from: Cell,
  to: Cell,
) -> Bool {
  if @at(from) is some(ticks) and move_ticks(map, character, from, to) is some(more) {
    @is_reached_by(to, ticks + more)
  } else {
    true
  }
}

spec fn PathFinder.is_waiting(self, cell: Cell) -> Bool {
  any visit in @waiting.items() { visit.cell == cell and @times.at(cell) == visit.ticks }
}

// All of the cell's moves have been tried, or will be.
spec fn PathFinder.is_on_track(self, map: Grid<Terrain>, character: Character, cell: Cell) -> Bool {
  @is_waiting(cell) or every to: Cell { @times.is_tried(map, character, cell, to) }
}

spec fn Times.reached_cells(self) -> Int { @ticks.values().count(ticks => ticks is not none) }

// A cell's first time is one move after another cell's, and it only gets smaller.
spec fn Times.is_bounded(self) -> Bool {
  every cell: Cell {
    if @at(cell) is some(ticks) { ticks <= @reached_cells() * max_move_ticks }
  }
}

// A visit only joins the queue when a time gets smaller, and no time at all counts as the largest.
spec fn PathFinder.work_left(self) -> Int {
  @waiting.size
    + @times.ticks.values().sum(ticks => if ticks is some(best) { best } else { 1 << 51 })
}

proof fn finished_times_are_exact(
  times: Times,
  map: Grid<Terrain>,
  character: Character,
  starts: [Cell],
) {
  require times.is_sound(map, character, starts), times.has_starts(starts)
  require every from: Cell {
    every to: Cell { times.is_tried(map, character, from, to) }
  }

  claim times.is_exact(map, character, starts)

  prove every cell: Cell {
    every ticks: Int {
      if can_arrive(map, character, starts, cell, ticks) { times.is_reached_by(cell, ticks) }
    }
  } by {
    no_path_is_quicker(times, map, character, starts, cell, ticks)
  }
}

// By induction on the path's ticks.
proof fn no_path_is_quicker(
  times: Times,
  map: Grid<Terrain>,
  character: Character,
  starts: [Cell],
  cell: Cell,
  ticks: Int,
) {
  require times.has_starts(starts)
  require every from: Cell {
    every to: Cell { times.is_tried(map, character, from, to) }
  }

  claim if can_arrive(map, character, starts, cell, ticks) { times.is_reached_by(cell, ticks) }
  decreases ticks

  prove every from: Cell {
    if move_ticks(map, character, from, cell) is some(last)
        and last <= ticks
        and can_arrive(map, character, starts, from, ticks - last) {
      times.is_reached_by(cell, ticks)
    }
  } by {
    if move_ticks(map, character, from, cell) is some(step) and step <= ticks {
      no_path_is_quicker(times, map, character, starts, from, ticks - step)
    }
  }
}

// There's only one exact answer, whatever order the starts are in.
pub proof fn exact_times_agree(
  a: Times,
  b: Times,
  map: Grid<Terrain>,
  character: Character,
  a_starts: [Cell],
  b_starts: [Cell],
  cell: Cell,
) {
  require a.is_exact(map, character, a_starts), b.is_exact(map, character, b_starts)
  require every start: Cell { a_starts.has(start) == b_starts.has(start) }
  claim a.at(cell) == b.at(cell)

  if a.at(cell) is some(ticks) {
    path_is_kept(map, character, a_starts, b_starts, cell, ticks)
  }

  if b.at(cell) is some(ticks) {
    path_is_kept(map, character, b_starts, a_starts, cell, ticks)
  }
}

proof fn path_is_kept(
  map: Grid<Terrain>,
  character: Character,
  starts: [Cell],
  more_starts: [Cell],
  cell: Cell,
  ticks: Int,
) {
  require every start in starts { more_starts.has(start) }
  claim if can_arrive(map, character, starts, cell, ticks) {
    can_arrive(map, character, more_starts, cell, ticks)
  }

  decreases ticks

  prove every from: Cell {
    if move_ticks(map, character, from, cell) is some(last)
        and last <= ticks
        and can_arrive(map, character, starts, from, ticks - last) {
      can_arrive(map, character, more_starts, from, ticks - last)
    }
  } by {
    if move_ticks(map, character, from, cell) is some(step) and step <= ticks {
      path_is_kept(map, character, starts, more_starts, from, ticks - step)
    }
  }
}
