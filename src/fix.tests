import ./movement { Character }
import ./sketch { cell, sketch, swimmer, walker }

fn is_fix(picture: Str, tweak: Tweak, cast: [Character] = [walker]) -> Bool {
  var trial = Trial.new(Frozen.of(Survey.of(sketch(picture, cast))), tweak)
  while not trial.resurvey.is_done() { trial.add_character() }
  trial.finish() is not none
}

test "a fix has to lower the imbalance, and not just match it" {
  expect is_fix("R.A...B", :move(cell(2, 0), cell(3, 0)))
  expect not is_fix("R.A...B", :move(cell(2, 0), cell(4, 0)))
  expect not is_fix("R.A...B", :move(cell(2, 0), cell(1, 0)))
}

test "a wall that evens the map by shutting a cell away isn't a fix" {
  expect not is_fix("..R.....B", :paint(cell(1, 0), :wall))
}

test "the painted cell itself may be lost" { expect is_fix(".R.....B", :paint(cell(0, 0), :wall)) }

test "a fix mustn't cut off even one character" {
  wader = Character { ..walker, water: 30 }
  expect is_fix("..R.....B", :paint(cell(3, 0), :water), [wader])
  expect not is_fix("..R.....B", :paint(cell(3, 0), :water), [wader, walker])
}

test "a prize mustn't move to where someone who reaches it now can't" {
  move = Tweak.move(cell(1, 0), cell(4, 0))
  expect is_fix("RA.~.~..B", move, [swimmer])
  expect not is_fix("RA.~.~..B", move, [swimmer, walker])
}

test "a start mustn't move to where its team loses ground that it reaches now" {
  expect is_fix("..R.....B", :move(cell(2, 0), cell(0, 0)))
  expect not is_fix(".R#B#.", :move(cell(1, 0), cell(5, 0)))
}

test "the cell that a start leaves may be lost" {
  expect is_fix("R#.R..B.", :move(cell(0, 0), cell(2, 0)))
}
