import random
import ./sketch { cell, random_picture, sketch, swimmer, walker }

// The ticks from the picture's top left cell.
fn ticks_to(picture: Str, x: Int, y: Int, character: Character = walker) -> Int? {
  arrival_times(sketch(picture).terrain, character, [cell(0, 0)]).at(cell(x, y))
}

test "the quickest path isn't always the shortest" {
  expect ticks_to(".%%.", 3, 0) == 60
  expect ticks_to(".%%. ....", 3, 0) == 38
  expect ticks_to(".~~. ....", 3, 0, swimmer) == 16
}

test "a diagonal wall holds" {
  expect ticks_to("...# ..#. .#.. #...", 3, 3) is none
  expect ticks_to("...# ..#. .... #...", 3, 3) == 3 * 14
}

test "a diagonal river holds back only those who can't swim, until a pad throws them over" {
  expect ticks_to("...~. ..~.. .~... ~....", 4, 3) is none
  expect ticks_to("...~. ..~.. .~... ~....", 4, 3, swimmer) is not none
  expect ticks_to(">..~. ..~.. .~... ~....", 4, 3) == 12 + 3 * 10
}

test "jumps can be chained, and only go one way" {
  expect ticks_to(">###>###.", 8, 0) == 24
  expect ticks_to(".###<", 4, 0) is none
}

test "a team arrives from whichever start is nearest" {
  times = arrival_times(sketch(".....").terrain, walker, [cell(0, 0), cell(4, 0)])
  expect times.at(cell(1, 0)) == 10 and times.at(cell(3, 0)) == 10 and times.at(cell(4, 0)) == 0
}

test "a team with no start arrives nowhere" {
  expect arrival_times(sketch("..").terrain, walker, []).at(cell(0, 0)) is none
}

test "someone who can't swim climbs out of a start in the water" {
  expect ticks_to("~.", 1, 0) == 10
}

// The model below works on the picture's text, and shares no code with the program.
fn model_pace(rows: [Str], character: Character, x: Int, y: Int) -> Int? {
  match try (try rows.get(y)).get(x) {
    '#' => none
    '~' => character.water
    '%' => character.mud
    else => character.ground
  }
}

fn model_moves(rows: [Str], character: Character, x: Int, y: Int) -> List<((Int, Int), Int)> {
  var moves = List<((Int, Int), Int)>()
  for to_x in x - 1..=x + 1 {
    for to_y in y - 1..=y + 1 {
      pace = model_pace(rows, character, to_x, to_y) else continue
      if to_x == x or to_y == y {
        moves.push(((to_x, to_y), pace))
      } else if [(x, to_y), (to_x, y)].any(
        ((a, b)) => model_pace(rows, character, a, b) is not none
      ) {
        moves.push(((to_x, to_y), (pace * 14 + 9) / 10))
      }
    }
  }

  landing = match rows[y][x] {
    '^' => (x, y - 4)
    '>' => (x + 4, y)
    'v' => (x, y + 4)
    '<' => (x - 4, y)
    else => return moves
  }

  if model_pace(rows, character, landing.0, landing.1) is not none { moves.push((landing, 12)) }
  moves
}

// Tries every move again and again, until no time improves.
fn model_times(rows: [Str], character: Character, starts: [Cell]) -> Map<(Int, Int), Int> {
  var best = Map.of(starts, start => ((start.x, start.y), 0))
  loop {
    before = copy best
    for (x, y), ticks in before {
      for (to, more) in model_moves(rows, character, x, y) {
        best[to] = min(best.get(to) else ticks + more, ticks + more)
      }
    }

    if best == before { return best }
  }
}

test "the times match a slow model's" (seed: u64, character: Character) {
  var rng = random.new(seed)
  picture = random_picture(edit rng, 9, 7)
  starts = List.filled_by(1 + rng.below(2), _ => cell(rng.below(9), rng.below(7)))
  times = arrival_times(sketch(picture).terrain, character, starts)
  expected = model_times(picture.words().list(), character, starts)
  for y in -1..=7 {
    for x in -1..=9 { expect times.at(cell(x, y)) == expected.get((x, y)) }
  }
}
