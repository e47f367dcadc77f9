import random
import ./sketch { random_picture, sketch }

const side = 8

// Each mirror is written out again here, as the image of a position and the symbols that it swaps.
fn image_of(mirror: Mirror, x: Int, y: Int) -> (Int, Int) {
  match mirror {
    :left_right => (side - 1 - x, y)
    :top_bottom => (x, side - 1 - y)
    :half_turn => (side - 1 - x, side - 1 - y)
    :falling_diagonal => (y, x)
    :rising_diagonal => (side - 1 - y, side - 1 - x)
  }
}

table swapped_pairs(mirror: Mirror) -> Str {
  :left_right       => "RB<>"
  :top_bottom       => "RB^v"
  :half_turn        => "RB<>^v"
  :falling_diagonal => "RB<^>v"
  :rising_diagonal  => "RB<v>^"
}

fn mirrored_picture(edit rng: random.Rng, mirror: Mirror) -> Text {
  var rows = random_picture(edit rng, side, side).words().map(row => copy row.bytes)
  for marker in "RRBAAA".bytes { rows[rng.below(side)][rng.below(side)] = marker }
  pairs = swapped_pairs(mirror)
  for y in 0..side {
    for x in 0..side {
      (image_x, image_y) = image_of(mirror, x, y)
      symbol = rows[y][x]
      image = if pairs.find(symbol) is some(at) { pairs[at ^ 1] } else { symbol }
      is_on_axis = (image_x, image_y) == (x, y)
      rows[image_y][image_x] = if is_on_axis and image != symbol { '.' } else { image }
    }
  }

  rows.map(row => row.utf8_lossy()).join(" ")
}

test "a mirrored map is level for everyone" (seed: u64, mirror: Mirror, character: Character) {
  var rng = random.new(seed)
  var arena = sketch(mirrored_picture(edit rng, mirror))
  arena.characters.push(character)
  for report in Survey.of(arena).reports {
    expect report.score == Score { ground: 0, prizes: 0 } and report.score.verdict() == :even
  }
}

test "a mirrored map is even though each team has a prize of its own" {
  expect Survey.of(sketch("AR.%.BC")).reports.all(report => report.score.verdict() == :even)
}
