import random
import ./model { model_times }
import ./sketch { cell, random_picture, sketch, swimmer, walker }

// The ticks from the picture's top left cell.
fn ticks_to(picture: Str, x: Int, y: Int, character: Character = walker) -> Int? {
  arrival_times(sketch(picture).terrain, character, [cell(0, 0)]).at(cell(x, y))
}

test "the quickest path isn't always the shortest" {
  expect ticks_to(".%%.", 3, 0) == 60
  expect ticks_to(".%%. ....", 3, 0) == 38
  expect ticks_to(".~~. ....", 3, 0, swimmer) == 16
}

test "a diagonal wall holds" {
  expect ticks_to("...# ..#. .#.. #...", 3, 3) is none
  expect ticks_to("...# ..#. .... #...", 3, 3) == 3 * 14
}

test "a diagonal river holds back only those who can't swim, until a pad throws them over" {
  expect ticks_to("...~. ..~.. .~... ~....", 4, 3) is none
  expect ticks_to("...~. ..~.. .~... ~....", 4, 3, swimmer) is not none
  expect ticks_to(">..~. ..~.. .~... ~....", 4, 3) == 12 + 3 * 10
}

test "jumps can be chained, and only go one way" {
  expect ticks_to(">###>###.", 8, 0) == 24
  expect ticks_to(".###<", 4, 0) is none
}

test "a team arrives from whichever start is nearest" {
  times = arrival_times(sketch(".....").terrain, walker, [cell(0, 0), cell(4, 0)])
  expect times.at(cell(1, 0)) == 10 and times.at(cell(3, 0)) == 10 and times.at(cell(4, 0)) == 0
}

test "a team with no start arrives nowhere" {
  expect arrival_times(sketch("..").terrain, walker, []).at(cell(0, 0)) is none
}

test "someone who can't swim climbs out of a start in the water" {
  expect ticks_to("~.", 1, 0) == 10
}

test "the slowest character is timed across the widest map" {
  snail = Character { name: "Snail", ground: 65_535, mud: 1, water: none }
  times = arrival_times(Grid.filled(65_535, 2, Terrain.ground), snail, [cell(0, 0)])
  expect times.at(cell(65_534, 1)) == 65_533 * 65_535 + 91_749
}

test "the times match a slow model's" (seed: u64, character: Character) {
  var rng = random.new(seed)
  picture = random_picture(edit rng, 9, 7)
  starts = List.filled_by(1 + rng.below(2), _ => cell(rng.below(9), rng.below(7)))
  times = arrival_times(sketch(picture).terrain, character, starts)
  expected = model_times(picture.words().list(), character, starts)
  for y in -1..=7 {
    for x in -1..=9 { expect times.at(cell(x, y)) == expected.get((x, y)) }
  }
}
