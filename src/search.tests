import random
import ./model { model_team_times }
import ./movement { Character }
import ./sketch { cell, random_marked_picture, sketch, swimmer, walker }
import ./terrain { symbol }

fn new_search(picture: Str, cast: [Character], selected: Size, cursor: Cell) -> Search {
  Search.new(Frozen.of(Survey.of(sketch(picture, cast))), selected, cursor)
}

test "prizes are tried first, then starts and then paint, each outward from the cursor" {
  var search = new_search("RA..C...B", [walker], 0, cell(6, 0)), tried = List<(Int, Int)>()
  while not search.is_done() {
    search.step()
    if search.trial is some(trial) {
      tried.push_unique((trial.tweak.old_cell().x, trial.tweak.new_cell().x))
    }
  }

  expect tried[..3] == [(1, 5), (1, 3), (1, 2)]
  expect tried[3..8] == [(8, 6), (8, 5), (8, 7), (0, 3), (0, 2)]
  expect tried[8..] == [(6, 6), (5, 5), (7, 7), (3, 3), (2, 2)]
}

// The rest is a slow model, which follows the rules for fixes in NOTES.md on a picture's text.

type Spot = (Int, Int)
type Rows = List<List<u8>>

// When Red and Blue reach each cell.
fn model_race(rows: Rows, character: Character) -> List<Map<Spot, Int>> {
  picture = rows.map(row => row.utf8_lossy()).join(" ")
  [model_team_times(picture, character, 'R'), model_team_times(picture, character, 'B')]
}

fn model_imbalance(rows: Rows, races: [List<Map<Spot, Int>>]) -> Int {
  var total = 0
  for race in races {
    var ground = List<Int>(), prizes = List<Int>()
    for at in Set.of(race[0].keys() + race[1].keys()) {
      (lead, both) = match (race[0].get(at), race[1].get(at)) {
        (some(red), some(blue)) => (blue - red, blue + red)
        (some(_), none) => (1, 1)
        else => (-1, 1)
      }

      ground.push(1000 * lead.sign())
      if "AC".has(rows[at.1][at.0]) { prizes.push(1000 * lead / both) }
    }

    for tilts in [ground, prizes] {
      total += max((tilts.sum() / max(tilts.size, 1)).abs() - 30, 0)
    }
  }

  total
}

fn model_narrows(race: [Map<Spot, Int>], from: Spot, to: Spot) -> Bool {
  if not race.all(times => times.has(to)) or not race.any(times => times.has(from)) { return false }
  not race.all(times => times.has(from))
    or (race[0][to] - race[1][to]).abs() < (race[0][from] - race[1][from]).abs()
}

// What `to` shows afterward is `letter`. A painted cell is both `from` and `to`.
data ModelFix { imbalance: Int, from: Spot, to: Spot, letter: u8 }

// Returns the imbalance that's left, or none if someone is cut off.
fn model_try(rows: Rows, cast: [Character], from: Spot, to: Spot, letter: u8) -> Int? {
  var edited = rows
  edited[from.1][from.0] = '.'
  edited[to.1][to.0] = letter
  races = cast.map(character => model_race(edited, character))
  for index, character in cast {
    for team, had in model_race(rows, character) {
      needed = had.keys().filter(at => at != from)
      if not needed.all(at => races[index][team].has(at)) { return none }
      if "AC".has(letter) and had.has(from) and not races[index][team].has(to) { return none }
    }
  }

  model_imbalance(edited, races)
}

fn model_fixes(picture: Str, cast: [Character], selected: Size) -> List<ModelFix> {
  rows = picture.words().map(row => copy row.bytes)
  races = cast.map(character => model_race(rows, character))
  width = rows[0].size
  spots = List.filled_by(rows.size * width, index => (index % width, index / width))
  var kinds: List<List<ModelFix>> = [[], [], []]
  for to in spots {
    for from in spots {
      here = rows[from.1][from.0]
      is_free = rows[to.1][to.0] == '.' and max((to.0 - from.0).abs(), (to.1 - from.1).abs()) <= 4
      (kind, letters) = match here {
        'A' | 'C' if is_free and model_narrows(races[selected], from, to) => (0, "{Char(here)}")
        'R' | 'B' if is_free => (1, "{Char(here)}")
        '.' | '#' | '%' | '~' if from == to => (2, Text(".#%~"))
        else => continue
      }

      for letter in letters.bytes {
        imbalance = model_try(rows, cast, from, to, letter) else continue
        if imbalance < model_imbalance(rows, races) {
          kinds[kind].push(ModelFix { imbalance, from, to, letter })
        }
      }
    }
  }

  // The sorts are stable, and the loops above went in the order that settles the remaining ties.
  best = kinds.filter_map(fixes => {
    fixes
      .sorted_by(
        fix => (fix.imbalance, (fix.to.0 - fix.from.0).pow(2) + (fix.to.1 - fix.from.1).pow(2))
      )
      .first()
  })

  best.sorted_by(fix => fix.imbalance)
}

fn as_model_fix(fix: Fix, picture: Str) -> ModelFix {
  (from, to) = (fix.tweak.old_cell(), fix.tweak.new_cell())
  letter = match fix.tweak {
    :move(_, _) => picture.words().list()[from.y][from.x]
    :paint(_, paint) => u8(Int(symbol(paint.terrain)))
  }

  ModelFix { imbalance: fix.after.imbalance(), from: (from.x, from.y), to: (to.x, to.y), letter }
}

test "the fixes and their order match a slow model's, wherever the cursor is" (seed: u64) {
  var rng = random.new(seed)
  (width, height) = [(12, 1), (7, 2), (4, 4), (2, 7)][rng.below(4)]
  picture = random_marked_picture(edit rng, width, height, ["RB", "ARB", "ACRRBB"][rng.below(3)])
  cast = [walker, swimmer][rng.below(2)..]
  selected = rng.below(cast.size)
  var search = new_search(picture, cast, selected, cell(rng.below(width), rng.below(height)))
  while not search.is_done() { search.step() }
  expect search.fixes().map(fix => as_model_fix(fix, picture))
    == model_fixes(picture, cast, selected)
}
