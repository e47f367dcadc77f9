import ./sketch { cell, sketch, swimmer, walker }

// The ticks for a move from the picture's top left cell.
fn ticks_to(picture: Str, x: Int, y: Int, character: Character = walker) -> Int? {
  move_ticks(sketch(picture).terrain, character, cell(0, 0), cell(x, y))
}

test "a step takes the pace of the cell that it enters" {
  expect ticks_to("..", 1, 0) == 10 and ticks_to(".%", 1, 0) == 25 and ticks_to("%.", 1, 0) == 10
  expect ticks_to(".>", 1, 0) == 10 and ticks_to(".~", 1, 0, swimmer) == 3
}

test "a diagonal step takes 1.4 times as long, rounded up" {
  expect ticks_to(".. ..", 1, 1) == 14 and ticks_to(".. .%", 1, 1) == 35
  expect ticks_to(".. .~", 1, 1, swimmer) == 5
}

test "there's no step into a wall, off the map, or into water without swimming" {
  expect ticks_to(".#", 1, 0) is none and ticks_to(".~", 1, 0) is none
  expect ticks_to("..", -1, 0) is none and ticks_to("..", 0, 0) is none
}

test "one corner may be cut, but nobody squeezes between two" {
  expect ticks_to(".# ..", 1, 1) == 14 and ticks_to(".. #.", 1, 1) == 14
  expect ticks_to(".# #.", 1, 1) is none
}

test "only a swimmer crosses a diagonal river" {
  picture = each(".~ ~.", ".# ~.")
  expect ticks_to(picture, 1, 1) is none and ticks_to(picture, 1, 1, swimmer) == 14
}

test "a pad throws over anything, but only the way that it points" {
  expect ticks_to(">#~#%", 4, 0) == 12 and ticks_to("v # # # .", 0, 4) == 12
  expect ticks_to("<....", 4, 0) is none and ticks_to(".....", 4, 0) is none
  expect ticks_to(">....", 3, 0) is none and ticks_to(">....", 1, 0) == 10
}

test "a jump needs somewhere to land" {
  expect ticks_to(">...#", 4, 0) is none and ticks_to(">...", 4, 0) is none
  expect ticks_to(">...~", 4, 0) is none and ticks_to(">...~", 4, 0, swimmer) == 12
}
