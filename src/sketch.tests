// Builds maps for tests from pictures of them.
import random
import ./arena { Arena, default_cast }
import ./grid { Cell, Side }
import ./movement { Character }
import ./terrain { from_symbol }

pub const walker = Character { name: "Walker", ground: 10, mud: 25, water: none }
pub const swimmer = Character { name: "Swimmer", ground: 10, mud: 25, water: 3 }

pub fn cell(x: Int, y: Int) -> Cell { Cell { x, y } }

// The picture has a word for each row, in the terrain's symbols. R and B are the teams' starts,
// and any other capital is a prize.
pub fn sketch(picture: Str, cast: [Character] = default_cast) -> Arena {
  rows = picture.words().list()
  var arena = Arena.new(rows[0].size, rows.size)
  arena.characters = copy cast
  for y, row in rows {
    for x, char in row.char_list() {
      match char {
        'R' => arena.place(cell(x, y), :start(:red))
        'B' => arena.place(cell(x, y), :start(:blue))
        'A'..='Z' => arena.place(cell(x, y), :prize("{char}"))
        else => arena.paint(cell(x, y), from_symbol(char) else panic("unknown symbol"))
      }
    }
  }

  arena
}

// A picture in which a little over half of the cells are plain ground.
pub fn random_picture(edit rng: random.Rng, width: Side, height: Side) -> Text {
  symbols = "..............####%%~~~^>v<"
  var picture = ""
  for _ in 0..height {
    for _ in 0..width { picture.push(symbols[rng.below(symbols.size)]) }
    picture.push(' ')
  }

  picture
}

// The same, with each of the markers' letters on a random cell. A later one may cover an earlier
// one.
pub fn random_marked_picture(
  edit rng: random.Rng,
  width: Side,
  height: Side,
  markers: Str,
) -> Text {
  var rows = random_picture(edit rng, width, height).words().map(row => copy row.bytes)
  for marker in markers.bytes { rows[rng.below(height)][rng.below(width)] = marker }
  rows.map(row => row.utf8_lossy()).join(" ")
}
