import random
import ./model { model_team_times }
import ./sketch { cell, random_marked_picture, sketch, walker }

// The picture again, with a | for each cell on the line and a dot for every other.
fn line_on(picture: Str) -> Text {
  arena = sketch(picture)
  race = Race.run(arena, walker)
  rows = List.filled_by(arena.terrain.height, y => {
    List
      .filled_by(arena.terrain.width, x => if is_on_line(race, cell(x, y)) { "|" } else { "." })
      .join("")
  })

  rows.join(" ")
}

fn meeting_on(picture: Str) -> Meeting? {
  arena = sketch(picture)
  first_meeting(Race.run(arena, walker), arena.terrain)
}

test "the line follows the ties" { expect line_on("R...B .....") == "..|.. ..|.." }

test "with no tie, the line is on the closer side, or on both" {
  expect line_on("R%..B") == "..|.."  // The gaps on either side are 20 and 15.
  expect line_on("R..B") == ".||."
}

test "a region that's all tied is outlined, and not filled" {
  expect line_on("R.B #.# #.#") == ".|. ... ..."
}

test "teams that are walled apart have no line and never meet" {
  picture = each("R.#.B", "R....", ".....")
  expect line_on(picture) == "....." and meeting_on(picture) is none
}

test "the first meeting is where the later team is soonest" {
  expect meeting_on("R...B .....") == Meeting { ticks: 20, cells: Set.of([cell(2, 0)]) }
  expect meeting_on("R%...B") == Meeting { ticks: 35, cells: Set.of([cell(2, 0)]) }
}

test "every cell that ties for the first meeting is listed" {
  expect meeting_on("... R#B ...") == Meeting { ticks: 14, cells: Set.of([cell(1, 0), cell(1, 2)]) }
}

test "a one-way jump is enough to meet" {
  expect meeting_on("R>###.B") == Meeting { ticks: 22, cells: Set.of([cell(5, 0)]) }
}

// Lets the clock run until the ground that each team has covered overlaps.
fn model_meeting(picture: Str) -> Meeting? {
  red = model_team_times(picture, walker, 'R')
  blue = model_team_times(picture, walker, 'B')
  contested = red.keys().filter(at => blue.has(at))
  if contested.is_empty() { return none }
  var now = 0
  loop {
    met = contested.filter(at => red[at] <= now and blue[at] <= now).map(((x, y)) => cell(x, y))
    if not met.is_empty() { return Meeting { ticks: now, cells: Set.of(met) } }
    now += 1
  }
}

test "the first meeting matches a slow model's" (seed: u64) {
  var rng = random.new(seed)
  picture = random_marked_picture(edit rng, 1 + rng.below(8), 1 + rng.below(6), "RRBB")
  expect meeting_on(picture) == model_meeting(picture)
}

// Visits each pair of neighbors, and marks the one with the smaller gap. Where only one team
// arrives, its lead is wider than any other.
fn model_line(picture: Str) -> Set<(Int, Int)> {
  red = model_team_times(picture, walker, 'R')
  blue = model_team_times(picture, walker, 'B')
  var leads = Map<(Int, Int), Int>()
  for at, ticks in red {
    leads[at] = if blue.get(at) is some(other) { other - ticks } else { 1 << 60 }
  }

  for at, _ in blue { _ = leads.get_or_insert(at, -(1 << 60)) }

  var line = Set<(Int, Int)>()
  for (x, y), lead in leads {
    for beside in [(x + 1, y), (x, y + 1)] {
      other = leads.get(beside) else continue
      if lead.sign() == other.sign() { continue }
      if lead.abs() <= other.abs() { line.add((x, y)) }
      if other.abs() <= lead.abs() { line.add(beside) }
    }
  }

  line
}

test "the line matches a slow model's" (seed: u64) {
  var rng = random.new(seed)
  picture = random_marked_picture(edit rng, 8, 6, "RRBB")
  race = Race.run(sketch(picture), walker)
  expected = model_line(picture)
  for y in -1..=6 {
    for x in -1..=8 { expect is_on_line(race, cell(x, y)) == expected.has((x, y)) }
  }
}
