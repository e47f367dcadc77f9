import random
import ./model { model_team_times }
import ./movement { Character }
import ./sketch { cell, random_marked_picture, sketch, swimmer, walker }

// The first of the cast is selected.
fn spots_for(picture: Str, cast: [Character] = [walker]) -> List<Cell> {
  survey = Survey.of(sketch(picture, cast))
  suggestions(survey, survey.reports[0].race, survey.arena.prizes()[0].cell)
}

test "the most even spots come first, and among equals the nearest" {
  expect spots_for("RA......B") == [cell(4, 0), cell(3, 0), cell(5, 0)]
}

test "a spot that only matches the gap isn't suggested" {
  expect spots_for("R.A.B") == [] and spots_for("R.A..B") == []
}

test "a spot is free, and at most four cells away" {
  expect spots_for("RA.C..B") == [cell(2, 0), cell(4, 0)]
  expect spots_for("RA..............B") == [cell(5, 0), cell(4, 0), cell(3, 0)]
}

test "the spots depend on the character" {
  expect spots_for("R~~~A...B", [swimmer]) == [cell(5, 0), cell(6, 0)]  // 21 becomes 1 or 19.
  expect spots_for("R~~~A...B", [walker]) == []
}

test "a prize that one team can't reach is moved to where both can" {
  expect spots_for("RA>###.B") == [] and spots_for("R>A##.B") == [cell(5, 0)]
}

test "a prize that nobody reaches has no gap to narrow" { expect spots_for("R.B#A") == [] }

test "a spot on dry ground isn't suggested if one team's walker is then cut off from it" {
  expect spots_for("RA~....B", [swimmer]) == [cell(4, 0), cell(3, 0), cell(5, 0)]
  expect spots_for("RA~....B", [swimmer, walker]) == []
  expect spots_for("BA~....R", [swimmer, walker]) == []
}

// Ranks every free cell of the picture, with ties in reading order.
fn model_spots(picture: Str, cast: [Character]) -> List<Cell> {
  rows = picture.words().list()
  everyone =
    cast.flat_map(character => "RB".bytes.map(team => model_team_times(picture, character, team)))
  (red, blue) = (everyone[0], everyone[1])
  prize_y = rows.find_where(row => row.has('A')) else panic("there's a prize")
  prize = (rows[prize_y].find_or_end('A'), prize_y)
  if not red.has(prize) and not blue.has(prize) { return [] }
  gap_now = if red.has(prize) and blue.has(prize) {
    (red[prize] - blue[prize]).abs()
  } else {
    Int.max_value()
  }

  var ranked = List<(Int, Int, Int, Int)>()
  for (x, y), ticks in red {
    gap = (ticks - (blue.get((x, y)) else continue)).abs()
    if everyone.any(times => times.has(prize) and not times.has((x, y))) { continue }
    (dx, dy) = (x - prize.0, y - prize.1)
    if gap < gap_now and max(dx.abs(), dy.abs()) <= 4 and not "RBAC".has(rows[y][x]) {
      ranked.push((gap, dx.pow(2) + dy.pow(2), y, x))
    }
  }

  ranked.sorted().first_items(3).map(((_, _, y, x)) => cell(x, y))
}

test "the spots and their order match a slow model's" (seed: u64) {
  var rng = random.new(seed)
  picture = random_marked_picture(edit rng, 11, 7, "CRBA")
  casts: List<List<Character>> = [[walker], [swimmer], [walker, swimmer], [swimmer, walker]]
  for cast in casts {
    expect spots_for(picture, cast) == model_spots(picture, cast)
  }
}
