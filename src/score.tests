import random
import ./model { model_team_times }
import ./sketch { random_marked_picture, sketch, walker }

fn score_of(picture: Str) -> Score {
  arena = sketch(picture)
  Score.of(arena, Race.run(arena, walker))
}

test "the ground's tilt leaves out what nobody reaches" {
  expect score_of("..R.B#....").ground == 400  // Three cells to one, out of five.
  expect score_of("..B.R#....").ground == -400
}

test "a prize tilts by its gap's share of the two times" {
  expect score_of("RA..B").prizes == 500  // 10 ticks against 30.
  expect score_of("R.A.B").prizes == 0
  expect score_of("RAC.B#D").prizes == 250
}

test "a prize that only one team reaches tilts all the way" {
  expect score_of("R#A.B").prizes == -full_tilt
}

test "a map with one team favors it, and one with none is even" {
  expect score_of("R.A").verdict() == :favors(:red) and score_of("..A").verdict() == :even
}

test "a map is even up to 3% either way" {
  expect Score { ground: 30, prizes: -30 }.verdict() == :even
  expect Score { ground: 31, prizes: -30 }.verdict() == :favors(:red)
  expect Score { ground: 0, prizes: -31 }.verdict() == :favors(:blue)
}

test "the imbalance is what each tilt has over 3%, either way" {
  expect Score { ground: 30, prizes: -30 }.imbalance() == 0
  expect Score { ground: -31, prizes: 0 }.imbalance() == 1
  expect Score { ground: 100, prizes: -1000 }.imbalance() == 70 + 970
}

test "more ground doesn't make up for losing the prizes" {
  expect score_of("....R..AB").verdict() == :split
}

fn model_score(picture: Str) -> Score {
  rows = picture.words().list()
  red = model_team_times(picture, walker, 'R')
  blue = model_team_times(picture, walker, 'B')
  var ground = List<Int>(), prizes = List<Int>()
  for at in Set.of(red.keys() + blue.keys()) {
    (lead, total) = match (red.get(at), blue.get(at)) {
      (some(red_ticks), some(blue_ticks)) => (blue_ticks - red_ticks, blue_ticks + red_ticks)
      (some(_), none) => (1, 1)
      else => (-1, 1)
    }

    ground.push(1000 * lead.sign())
    if "ACD".has(rows[at.1][at.0]) { prizes.push(1000 * lead / total) }
  }

  Score { ground: ground.sum() / max(ground.size, 1), prizes: prizes.sum() / max(prizes.size, 1) }
}

test "a lopsided map's score matches a slow model's" (seed: u64) {
  var rng = random.new(seed)
  picture = random_marked_picture(edit rng, 1 + rng.below(8), 1 + rng.below(6), "ACDRRBB")
  expect score_of(picture) == model_score(picture)
}
