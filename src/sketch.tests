// Builds maps for tests from pictures of them.
import ./arena { Arena }
import ./grid { Cell }
import ./movement { Character }
import ./terrain { from_symbol }

pub const walker = Character { name: "Walker", ground: 10, mud: 25, water: none }
pub const swimmer = Character { name: "Swimmer", ground: 10, mud: 25, water: 3 }

pub fn cell(x: Int, y: Int) -> Cell { Cell { x, y } }

// The picture has a word for each row, in the terrain's symbols.
pub fn sketch(picture: Str) -> Arena {
  rows = picture.words().list()
  var arena = Arena.new(rows[0].size, rows.size)
  for y, row in rows {
    for x, char in row.char_list() {
      arena.paint(cell(x, y), from_symbol(char) else panic("unknown symbol"))
    }
  }

  arena
}
