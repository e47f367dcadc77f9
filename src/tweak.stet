// The changes that may be tried as fixes, and their order when they're equally good.
import ./arena { Arena }
import ./change { Change }
import ./distance { nearby, squared_distance }
import ./grid { Cell }
import ./race { Race, narrows_gap }
import ./terrain { Terrain }

// The kinds are tried in this order, and listed in it on a tie.
pub table Kind | title: Str {
  prize        | "prizes"
  start        | "starts"
  paint        | "paint"
}

// Ties go to the first of these.
pub table Paint | terrain: Terrain {
  ground        | :ground
  wall          | :wall
  mud           | :mud
  water         | :water
}

pub type Tweak = move(from: Cell, to: Cell) | paint(Cell, Paint)

pub fn Tweak.change(self) -> Change {
  match self {
    :move(from, to) => :move(from, to)
    :paint(cell, paint) => :paint(cell, paint.terrain)
  }
}

// The cell that a marker leaves, or that's painted.
pub fn Tweak.old_cell(self) -> Cell {
  match self {
    :move(cell, _) | :paint(cell, _) => cell
  }
}

// The cell that a marker moves to, or that's painted.
pub fn Tweak.new_cell(self) -> Cell {
  match self {
    :move(_, cell) | :paint(cell, _) => cell
  }
}

// Of two tweaks of one kind that leave the same imbalance, the one with the lower rank is better.
// The fields are compared in this order.
pub data Rank {
  squared_distance: Int,
  new_row: Int,
  new_column: Int,
  old_row: Int,
  old_column: Int,
  paint_order: Int,
}

Rank is Ordered

pub fn Tweak.rank(self) -> Rank {
  (from, to) = (@old_cell(), @new_cell())
  Rank {
    squared_distance: squared_distance(from, to),
    new_row: to.y,
    new_column: to.x,
    old_row: from.y,
    old_column: from.x,
    paint_order: if self is :paint(_, paint) { Int(paint) } else { 0 },
  }
}

// What a cell holds decides which kind of tweak can be made to it.
pub fn kind_at(arena: Arena, cell: Cell) -> Kind {
  match arena.markers.get(cell) {
    some(:prize(_)) => :prize
    some(:start(_)) => :start
    none => :paint
  }
}

// This says for itself what's nearby and what's free, so that one slip can't change both it and the
// code. The race is the selected character's.
pub spec fn Tweak.is_allowed(self, arena: Arena, race: Race) -> Bool {
  match self {
    :move(from, to) => arena.markers.has(from)
      and is_free_near(arena, from, to)
      and (arena.markers.get(from) is some(:start(_)) or narrows_gap(race.at(from), race.at(to)))
    :paint(cell, paint) => arena.terrain.has(cell)
      and not arena.markers.has(cell)
      and arena.terrain.at(cell) is not :pad(_)
      and arena.terrain.at(cell) != paint.terrain
  }
}

spec fn is_free_near(arena: Arena, from: Cell, to: Cell) -> Bool {
  -4 <= to.x - from.x <= 4
    and -4 <= to.y - from.y <= 4
    and arena.terrain.has(to)
    and arena.terrain.at(to) == :ground
    and not arena.markers.has(to)
}

// Every way to move what's on the cell, or else to paint it.
pub fn tweaks_at(arena: Arena, race: Race, cell: Cell) -> List<Tweak> {
  require arena.terrain.has(cell)
  claim every tweak: Tweak {
    result.has(tweak) == (tweak.old_cell() == cell and tweak.is_allowed(arena, race))
  }

  match kind_at(arena, cell) {
    :prize => {
      current = race.at(cell)
      if current.outcome() is :unreached { return [] }  // There's no gap to narrow.
      moves_from(arena, cell).filter(move => race.at(move.new_cell()).is_closer_than(current))
    }
    :start => moves_from(arena, cell)
    :paint => paints_for(cell, arena.terrain.at(cell))
  }
}

fn moves_from(arena: Arena, from: Cell) -> List<Tweak> {
  claim every tweak: Tweak {
    result.has(tweak)
      == (tweak is :move(cell, to) and cell == from and is_free_near(arena, from, to))
  }

  spots =
    nearby(from).filter(spot => arena.obstacle(spot) is none and arena.terrain.at(spot) is :ground)
  spots.map(spot => Tweak.move(from, spot))
}

fn paints_for(cell: Cell, terrain: Terrain) -> List<Tweak> {
  claim every tweak: Tweak {
    result.has(tweak)
      == (tweak is :paint(at, paint)
        and at == cell
        and terrain is not :pad(_)
        and terrain != paint.terrain)
  }

  if terrain is :pad(_) { return [] }
  Paint.all.filter(paint => paint.terrain != terrain).map(paint => Tweak.paint(cell, paint))
}
