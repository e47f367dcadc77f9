// The map that the designer paints.
import ./grid { Cell, Grid, Side }
import ./terrain { Terrain }

pub type Arena { pub readonly terrain: Grid<Terrain> }

pub fn Arena.new(width: Side, height: Side) -> Arena {
  Arena { terrain: Grid.filled(width, height, Terrain.ground) }
}

pub fn Arena.paint(edit self, cell: Cell, paint: Terrain) {
  require @terrain.has(cell)

  @terrain.set(cell, paint)
}
