test "a cell's center is in that cell" (cell: CellId) { expect cell_at(center_of(cell)) == cell }

test "a place in the sky or off the edge is brought back to the snow" (x: i16, y: i16) {
  at = confine(vec2(F32(x), F32(y)))
  expect 0 < at.x < width and skyline(at.x) < at.y < height
}

test "the meadow is level" {
  expect gradient(vec2(100, foot + 12), at => elevation(at)) == Vec2.zero()
}
