// The harm that the rules for moving are there to prevent: a team turning up behind a wall or a
// river that the designer drew to keep it out. Nothing here runs in the program.
import ./arrival { Times, can_arrive }
import ./grid { Cell, Grid }
import ./movement { Character, move_ticks }
import ./terrain { Terrain }

pub type Sign = Int where -1 <= it <= 1

// A row, a column or a diagonal that's one cell thick, with either side of it as the near one.
pub data Barrier { x_sign: Sign, y_sign: Sign, offset: Int }

// This is 0 on the barrier, and negative on its near side.
pub spec fn Barrier.side(self, cell: Cell) -> Int { @x_sign * cell.x + @y_sign * cell.y - @offset }

// It's all wall, or water that the character can't swim, and there's no pad on the near side.
pub spec fn Barrier.is_sealed(self, map: Grid<Terrain>, character: Character) -> Bool {
  every cell: Cell {
    if not map.has(cell) or @side(cell) > 0 {
      true
    } else if @side(cell) < 0 {
      map.at(cell) is not :pad(_)
    } else {
      map.at(cell) is :wall or (map.at(cell) is :water and character.water is none)
    }
  }
}

// A team that starts on the near side never gets onto the barrier or past it.
pub proof fn barrier_holds(
  barrier: Barrier,
  map: Grid<Terrain>,
  character: Character,
  starts: [Cell],
  times: Times,
  cell: Cell,
) {
  require barrier.is_sealed(map, character), every start in starts { barrier.side(start) < 0 }
  require times.is_exact(map, character, starts)
  claim if barrier.side(cell) >= 0 { times.at(cell) is none }

  if times.at(cell) is some(ticks) {
    path_stays_near(barrier, map, character, starts, cell, ticks)
  }
}

// The rule would say nothing if no barrier counted as sealed. This one is half river and half wall.
pub fn example_is_sealed() -> ProofOnly<Bool> {
  claim result

  var map = Grid.filled(2, 2, Terrain.ground)
  map.set(Cell { x: 1, y: 0 }, :water)
  map.set(Cell { x: 0, y: 1 }, :wall)
  tank = Character { name: "Tank", ground: 15, mud: 18, water: none }
  proof_only(Barrier { x_sign: 1, y_sign: 1, offset: 1 }.is_sealed(map, tank))
}

// By induction on the path's ticks.
proof fn path_stays_near(
  barrier: Barrier,
  map: Grid<Terrain>,
  character: Character,
  starts: [Cell],
  cell: Cell,
  ticks: Int,
) {
  require barrier.is_sealed(map, character), every start in starts { barrier.side(start) < 0 }
  claim if can_arrive(map, character, starts, cell, ticks) { barrier.side(cell) < 0 }
  decreases ticks

  prove every from: Cell {
    if move_ticks(map, character, from, cell) is some(last)
        and last <= ticks
        and can_arrive(map, character, starts, from, ticks - last) {
      barrier.side(cell) < 0
    }
  } by {
    if move_ticks(map, character, from, cell) is some(step) and step <= ticks {
      path_stays_near(barrier, map, character, starts, from, ticks - step)
    }
  }
}
