// What a cell can be painted with.

pub table Heading | dx: Int | dy: Int {
  north           | 0       | -1
  east            | 1       | 0
  south           | 0       | 1
  west            | -1      | 0
}

pub table clockwise(heading: Heading) -> Heading {
  :north => :east
  :east  => :south
  :south => :west
  :west  => :north
}

pub type Terrain = ground | wall | mud | water | pad(Heading)

pub table describe(terrain: Terrain) -> Str {
  :ground => "ground"
  :wall   => "wall"
  :mud    => "mud"
  :water  => "water"
  :pad(_) => "jump pad"
}

// The character that stands for a terrain when a map is written as text.
pub table symbol(terrain: Terrain) -> Char {
  :ground      => '.'
  :wall        => '#'
  :mud         => '%'
  :water       => '~'
  :pad(:north) => '^'
  :pad(:east)  => '>'
  :pad(:south) => 'v'
  :pad(:west)  => '<'
}

pub table from_symbol(char: Char) -> Terrain? {
  '.'  => :ground
  '#'  => :wall
  '%'  => :mud
  '~'  => :water
  '^'  => :pad(:north)
  '>'  => :pad(:east)
  'v'  => :pad(:south)
  '<'  => :pad(:west)
  else => none
}

claim every terrain: Terrain { from_symbol(symbol(terrain)) == terrain }
