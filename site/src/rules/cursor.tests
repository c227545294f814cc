const ledge = Span { left: 100, right: 200 }

fn standing_at(x: Int) -> Cursor { Cursor { x: x * pixel, y: 0, footing: ledge } }

fn after(take moved: Cursor, ms: Int, input: Input) -> Cursor {
  for _ in 0..ms { moved.step(input) }
  moved
}

expect after(standing_at(150), 1000, Input {}) == standing_at(150)

test "it stands while any of it is over the word, and no further" {
  expect [94, 95, 205, 206].map(x => standing_at(x).is_over(ledge)) == [false, true, true, false]
  expect after(standing_at(150), 559, Input { stride: 100 }).footing == ledge
  expect after(standing_at(150), 560, Input { stride: 100 }).footing is none
}

test "a jump rises, and then falls through the word that it left" {
  expect after(standing_at(150), 100, Input { jumps: true }).y < -15 * pixel
  expect after(standing_at(150), 400, Input { jumps: true }).y > 100 * pixel
}

test "it glides while it's steered, and drops once it's let go" {
  gliding = after(standing_at(150), 900, Input { stride: run_speed, jumps: true })
  expect gliding.fall_speed == glide_speed
  expect after(gliding, 300, Input {}).fall_speed == top_fall_speed
}

test "a wall stops it, and ends the glide" {
  stopped = after(standing_at(150), 900, Input { stride: -run_speed })
  expect stopped.x == half_width * pixel and stopped.fall_speed == top_fall_speed
}

test "a held key doesn't move it for a moment after it lands" {
  var landed = standing_at(150)
  landed.land(ledge, 0)
  expect after(landed, 140, Input { stride: 100 }).x == 150 * pixel
  expect after(landed, 150, Input { stride: 100 }).x == 151 * pixel
}
