// What it means for a map to be perfectly mirrored, and the rule that such a map scores as even.
// Nothing here runs in the program.
import ./arena { Arena, Marker, Team }
import ./arrival { Times, can_arrive }
import ./grid { Cell, Grid }
import ./movement { Character, move_ticks }
import ./race { Arrivals, Race }
import ./score { Score, Stake, average_tilt, tilt }
import ./survey { Survey }
import ./terrain { Heading, Terrain }

part proofs/mirror

// A mirror flips each axis or leaves it, and may then swap the two.
pub table Mirror   | x_sign: Int | y_sign: Int | swaps_axes: Bool {
  left_right       | -1          | 1           | false
  top_bottom       | 1           | -1          | false
  half_turn        | -1          | -1          | false
  falling_diagonal | 1           | 1           | true
  rising_diagonal  | -1          | -1          | true
}

pub spec fn Mirror.fits(self, map: Grid<Terrain>) -> Bool {
  not @swaps_axes or map.width == map.height
}

pub spec fn Mirror.image(self, map: Grid<Terrain>, cell: Cell) -> Cell {
  if not map.has(cell) { return cell }
  x = if @x_sign < 0 { map.width - 1 - cell.x } else { cell.x }
  y = if @y_sign < 0 { map.height - 1 - cell.y } else { cell.y }
  if @swaps_axes { Cell { x: y, y: x } } else { Cell { x, y } }
}

// A pad's image points the mirrored way.
pub spec fn Mirror.matches_terrain(self, terrain: Terrain, image: Terrain) -> Bool {
  :pad(heading) = terrain else return image == terrain
  :pad(turned) = image else return false
  dx = heading.dx * @x_sign
  dy = heading.dy * @y_sign
  (turned.dx, turned.dy) == if @swaps_axes { (dy, dx) } else { (dx, dy) }
}

// A start's image is the other team's, and a prize's is a prize of any name.
pub spec fn matches_marker(marker: Marker?, image: Marker?) -> Bool {
  match marker {
    none => image is none
    some(:start(team)) => image is some(:start(other)) and other != team
    some(:prize(_)) => image is some(:prize(_))
  }
}

pub spec fn Mirror.fixes_terrain(self, map: Grid<Terrain>) -> Bool {
  @fits(map) and every cell: Cell {
    if map.has(cell) and map.has(@image(map, cell)) {
      @matches_terrain(map.at(cell), map.at(@image(map, cell)))
    }
  }
}

pub spec fn is_mirrored(arena: Arena, mirror: Mirror) -> Bool {
  mirror.fixes_terrain(arena.terrain) and every cell: Cell {
    matches_marker(arena.markers.get(cell), arena.markers.get(mirror.image(arena.terrain, cell)))
  }
}

// A perfectly mirrored map is exactly level for every character, whatever their paces.
pub proof fn mirrored_map_is_even(survey: Survey, mirror: Mirror, index: Size) {
  require is_mirrored(survey.arena, mirror), index < survey.reports.size
  claim survey.reports[index].score == Score { ground: 0, prizes: 0 }
  claim survey.reports[index].score.verdict() == :even

  mirrored_race_is_level(
    survey.arena,
    mirror,
    survey.arena.characters[index],
    survey.reports[index].race,
  )
}

// The rule would say nothing if no map counted as mirrored. This one is R>A<B.
pub fn example_is_mirrored() -> ProofOnly<Bool> {
  claim succeeds and result

  var arena = Arena.new(5, 1)
  arena.paint(Cell { x: 1, y: 0 }, :pad(:east))
  arena.paint(Cell { x: 3, y: 0 }, :pad(:west))
  arena.place(Cell { x: 0, y: 0 }, :start(:red))
  arena.place(Cell { x: 2, y: 0 }, :prize("A"))
  arena.place(Cell { x: 4, y: 0 }, :start(:blue))
  proof_only(is_mirrored(arena, :left_right))
}
