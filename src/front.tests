import random
import ./model { model_team_times }
import ./sketch { cell, random_marked_picture, sketch, walker }

// The picture again, with a | for each cell on the line and a dot for every other.
fn line_on(picture: Str) -> Text {
  arena = sketch(picture)
  race = Race.run(arena, walker)
  rows = List.filled_by(arena.terrain.height, y => {
    List
      .filled_by(arena.terrain.width, x => if is_on_line(race, cell(x, y)) { "|" } else { "." })
      .join("")
  })

  rows.join(" ")
}

fn meeting_on(picture: Str) -> Meeting? {
  arena = sketch(picture)
  first_meeting(Race.run(arena, walker), arena.terrain)
}

test "the line follows the ties" { expect line_on("R...B .....") == "..|.. ..|.." }

test "with no tie, the line is on the closer side, or on both" {
  expect line_on("R%..B") == "..|.."  // The gaps on either side are 20 and 15.
  expect line_on("R..B") == ".||."
}

test "a region that's all tied is outlined, and not filled" {
  expect line_on("R.B #.# #.#") == ".|. ... ..."
}

test "teams that are walled apart have no line and never meet" {
  picture = each("R.#.B", "R....", ".....")
  expect line_on(picture) == "....." and meeting_on(picture) is none
}

test "the first meeting is where the later team is soonest" {
  expect meeting_on("R...B .....") == Meeting { ticks: 20, cells: Set.of([cell(2, 0)]) }
  expect meeting_on("R%...B") == Meeting { ticks: 35, cells: Set.of([cell(2, 0)]) }
}

test "every cell that ties for the first meeting is listed" {
  expect meeting_on("... R#B ...") == Meeting { ticks: 14, cells: Set.of([cell(1, 0), cell(1, 2)]) }
}

test "a one-way jump is enough to meet" {
  expect meeting_on("R>###.B") == Meeting { ticks: 22, cells: Set.of([cell(5, 0)]) }
}

// Lets the clock run until the ground that each team has covered overlaps.
fn model_meeting(picture: Str) -> Meeting? {
  red = model_team_times(picture, walker, 'R')
  blue = model_team_times(picture, walker, 'B')
  contested = red.keys().filter(at => blue.has(at))
  if contested.is_empty() { return none }
  var now = 0
  loop {
    met = contested.filter(at => red[at] <= now and blue[at] <= now).map(((x, y)) => cell(x, y))
    if not met.is_empty() { return Meeting { ticks: now, cells: Set.of(met) } }
    now += 1
  }
}

test "the first meeting matches a slow model's" (seed: u64) {
  var rng = random.new(seed)
  picture = random_marked_picture(edit rng, 1 + rng.below(8), 1 + rng.below(6), "RRBB")
  expect meeting_on(picture) == model_meeting(picture)
}
