// Keys for tests to type.
import random

pub const up = "\x1b[A"
pub const down = "\x1b[B"
pub const right = "\x1b[C"
pub const left = "\x1b[D"
pub const shift_right = "\x1b[1;2C"

// Any keys but those that save, quit and find fixes, with no dialog left open. Generated lists are
// short, so these are drawn from a seed.
pub fn random_keys(edit rng: random.Rng, count: Size) -> Text {
  // A prize needs a team on each side before a digit does anything, so those keys come more often.
  singles = "gwmaj  rrbbppx\t123cCuuU"
  var keys = ""
  for _ in 0..count {
    keys.add(match rng.below(20) {
      0..=6 => random_arrows(edit rng, 1)
      7 => "\x1b[1;2{Char("ABCD"[rng.below(4)])}"  // An arrow with Shift.
      8 => "e{random_arrows(edit rng, 4)}\r"
      9 => if rng.below(4) == 0 { "?w\r" } else { "\t{1 + rng.below(3)}" }
      else => "{Char(singles[rng.below(singles.size)])}"
    })
  }

  keys
}

fn random_arrows(edit rng: random.Rng, count: Size) -> Text {
  List.filled_by(count, _ => [up, down, right, left][rng.below(4)]).join("")
}
