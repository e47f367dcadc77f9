// A slow model of the arrival times, for tests to compare with. It works on a picture's text, and
// shares no code with the program.
import ./grid { Cell }
import ./movement { Character }

fn model_pace(rows: [Str], character: Character, x: Int, y: Int) -> Int? {
  match try (try rows.get(y)).get(x) {
    '#' => none
    '~' => character.water
    '%' => character.mud
    else => character.ground
  }
}

fn model_moves(rows: [Str], character: Character, x: Int, y: Int) -> List<((Int, Int), Int)> {
  var moves = List<((Int, Int), Int)>()
  for to_x in x - 1..=x + 1 {
    for to_y in y - 1..=y + 1 {
      pace = model_pace(rows, character, to_x, to_y) else continue
      if to_x == x or to_y == y {
        moves.push(((to_x, to_y), pace))
      } else if [(x, to_y), (to_x, y)].any(
        ((a, b)) => model_pace(rows, character, a, b) is not none
      ) {
        moves.push(((to_x, to_y), (pace * 14 + 9) / 10))
      }
    }
  }

  landing = match rows[y][x] {
    '^' => (x, y - 4)
    '>' => (x + 4, y)
    'v' => (x, y + 4)
    '<' => (x - 4, y)
    else => return moves
  }

  if model_pace(rows, character, landing.0, landing.1) is not none { moves.push((landing, 12)) }
  moves
}

// Tries every move again and again, until no time improves.
pub fn model_times(rows: [Str], character: Character, starts: [Cell]) -> Map<(Int, Int), Int> {
  var best = Map.of(starts, start => ((start.x, start.y), 0))
  loop {
    before = copy best
    for (x, y), ticks in before {
      for (to, more) in model_moves(rows, character, x, y) {
        best[to] = min(best.get(to) else ticks + more, ticks + more)
      }
    }

    if best == before { return best }
  }
}

// The times from the picture's own starts, whose letter is R or B.
pub fn model_team_times(picture: Str, character: Character, letter: u8) -> Map<(Int, Int), Int> {
  rows = picture.words().list()
  var starts = List<Cell>()
  for y, row in rows {
    for x, symbol in row.bytes {
      if symbol == letter { starts.push(Cell { x, y }) }
    }
  }

  model_times(rows, character, starts)
}
