// The map that the designer paints, with its starting points and prizes.
import ./grid { Cell, Grid, Side }
import ./movement { Character }
import ./terrain { Terrain }

pub table Team | title: Str {
  red          | "Red"
  blue         | "Blue"
}

pub type Marker = start(Team) | prize(name: Text)

pub data Prize { name: Text, cell: Cell }

// Why an edit can't be made.
pub table Refusal | message: Str {
  off_the_map     | "that's off the map"
  in_a_wall       | "a start or a prize can't be in a wall"
  occupied        | "there's already a start or a prize there"
}

pub type Cast = List<Character> where it.size > 0, "needs at least one character"

pub const default_cast: Cast = [
  Character { name: "Soldier", ground: 10, mud: 20, water: 30 },
  Character { name: "Scout", ground: 6, mud: 24, water: 18 },
  Character { name: "Tank", ground: 15, mud: 18, water: none },
  Character { name: "Diver", ground: 12, mud: 20, water: 5 },
]

pub type Arena {
  pub readonly terrain: Grid<Terrain>,
  pub readonly markers: Map<Cell, Marker>,
  pub characters: Cast = default_cast,
}
  claim every cell, _ in @markers { @terrain.has(cell) and @terrain.at(cell) != :wall }

pub fn Arena.new(width: Side, height: Side) -> Arena {
  Arena { terrain: Grid.filled(width, height, Terrain.ground), markers: Map() }
}

// No edit changes the size of the map or the number of characters.
pub fn Arena.is_shaped_like(self, other: Arena) -> Bool {
  @terrain.width == other.terrain.width
    and @terrain.height == other.terrain.height
    and @characters.size == other.characters.size
}

// The pen passes over markers all the time, so a wall is refused there and doesn't bury them.
pub fn Arena.paint(edit self, cell: Cell, paint: Terrain) {
  require @terrain.has(cell)

  if paint is :wall and @markers.has(cell) { fail Refusal.in_a_wall }
  @terrain.set(cell, paint)
}

// Says why a marker can't be put on the cell, or returns none if it can.
pub fn Arena.obstacle(self, cell: Cell) -> Refusal? {
  if not @terrain.has(cell) { return :off_the_map }
  if @terrain.at(cell) is :wall { return :in_a_wall }
  if @markers.has(cell) { :occupied } else { none }
}

pub fn Arena.place(edit self, cell: Cell, take marker: Marker) {
  if @obstacle(cell) is some(refusal) { fail refusal }
  @markers[cell] = marker
}

pub fn Arena.remove_marker(edit self, cell: Cell) { _ = @markers.swap_remove(cell) }

pub fn Arena.move_marker(edit self, from: Cell, to: Cell) {
  require @markers.has(from), @obstacle(to) is none

  @markers[to] = @markers.swap_remove(from) else panic("there's a marker to move")
}

pub fn Arena.starts(self, team: Team) -> List<Cell> {
  claim every cell: Cell { result.has(cell) == (@markers.get(cell) == :start(team)) }

  @markers.keys().filter(cell => @markers.get(cell) == :start(team))
}

pub fn Arena.prize_cells(self) -> List<Cell> {
  claim result.all_distinct(cell => cell)
  claim every cell: Cell { result.has(cell) == (@markers.get(cell) is some(:prize(_))) }

  @markers.keys().filter(cell => @markers.get(cell) is some(:prize(_)))
}

// In the order A to Z, then AA and so on.
pub fn Arena.prizes(self) -> List<Prize> {
  claim never panics
  claim result.all_distinct(prize => prize.cell)
  claim every prize: Prize {
    result.has(prize) == (@markers.get(prize.cell) == :prize(prize.name))
  }

  prizes = @markers.filter_map((cell, marker) => {
    if marker is :prize(name) { Prize { name, cell } } else { none }
  })

  prizes.sorted_by(prize => (prize.name.size, prize.name[..]))
}

pub fn Arena.unused_prize_name(self) -> Text {
  used = Set.of(@prizes().map(prize => prize.name))
  var number = 0
  while used.has(letters(number)) { number += 1 }
  letters(number)
}

// Counts as a spreadsheet's columns do.
fn letters(number: Size) -> Text {
  last = Char(u8('A' + number % 26))
  if number < 26 { "{last}" } else { "{letters(number / 26 - 1)}{last}" }
}

expect [0, 25, 26, 701, 702].map(letters) == ["A", "Z", "AA", "ZZ", "AAA"]
