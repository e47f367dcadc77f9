// One edit to a map, as a value that's small enough to keep for undo.
import ./arena { Arena, Marker }
import ./grid { Cell, same_cells }
import ./movement { Character }
import ./terrain { Terrain }

pub type Change =
  | paint(Cell, Terrain)
  | place(Cell, Marker)
  | remove(Cell)
  | move(from: Cell, to: Cell)
  | set_character(index: Size, Character)

// Whether the change makes sense on this map. It may still be refused.
pub fn Change.fits(self, arena: Arena) -> Bool {
  match self {
    :paint(cell, _) => arena.terrain.has(cell)
    :place(_, _) | :remove(_) => true
    :move(from, to) => arena.markers.has(from) and arena.obstacle(to) is none
    :set_character(index, _) => index < arena.characters.size
  }
}

pub fn Change.applied_to(self, arena: Arena) -> Arena {
  require @fits(arena)
  claim never panics
  claim if succeeds { @leads(arena, result) }

  // It's only refused if no map could come of it.
  claim if fails {
    every edited: Arena { not @leads(arena, edited) }
  }

  var edited = copy arena
  match self {
    :paint(cell, terrain) => edited.paint(cell, terrain)
    :place(cell, marker) => edited.place(cell, marker)
    :remove(cell) => edited.remove_marker(cell)
    :move(from, to) => edited.move_marker(from, to)
    :set_character(index, character) => edited.characters[index] = character
  }

  edited
}

// The change that takes this one back, once this one has been made on the map.
pub fn Change.inverse(self, arena: Arena) -> Change {
  require @fits(arena)
  claim never panics
  claim every edited: Arena {
    if @leads(arena, edited) { result.leads(edited, arena) }
  }

  match self {
    :paint(cell, _) => :paint(cell, arena.terrain.at(cell))
    :place(cell, _) => :remove(cell)
    :remove(cell) => if arena.markers.get(cell) is some(marker) {
      :place(cell, marker)
    } else {
      self
    }
    :move(from, to) => :move(to, from)
    :set_character(index, _) => :set_character(index, arena.characters[index])
  }
}

// The two maps differ by the change, and by nothing else. The order that they hold their markers in
// doesn't count, as it doesn't for `==`.
pub spec fn Change.leads(self, from: Arena, to: Arena) -> Bool {
  @fits(from)
    and not (self is :place(cell, _) and from.markers.has(cell))
    and to.is_shaped_like(from)
    and (every cell: Cell {
      if from.terrain.has(cell) {
        to.terrain.at(cell) == @terrain_after(cell, from.terrain.at(cell))
      }
    })
    and (every cell: Cell { to.markers.get(cell) == @marker_after(cell, from) })
    and every i, character in from.characters { to.characters[i] == @character_after(i, character) }
}

spec fn Change.terrain_after(self, cell: Cell, before: Terrain) -> Terrain {
  if self is :paint(at, terrain) and at == cell { terrain } else { before }
}

spec fn Change.marker_after(self, cell: Cell, before: Arena) -> Marker? {
  match self {
    :place(at, marker) if at == cell => marker
    :move(from, to) if to == cell => before.markers.get(from)
    :remove(at) | :move(at, _) if at == cell => none
    else => before.markers.get(cell)
  }
}

spec fn Change.character_after(self, index: Int, before: Character) -> Character {
  if self is :set_character(at, character) and at == index { character } else { before }
}

pub proof fn leads_to_one_map(change: Change, from: Arena, a: Arena, b: Arena) {
  require change.leads(from, a), change.leads(from, b)
  claim a == b

  same_cells(a.terrain, b.terrain)
}
