// Scrolls for a time, with the cursor too high on the screen to pull.
fn roll(edit rolling: Scroll, ms: Int) {
  for _ in 0..ms { rolling.step(rolling.top) }
}

test "the speed doubles in the first fifty seconds" {
  var rolling = Scroll()
  roll(edit rolling, 50_000)
  expect rolling.speed == 50
}

test "a breath holds the script still for 0.7 s" {
  var rolling = Scroll()
  roll(edit rolling, 3000)
  top = rolling.top
  rolling.take_breath()
  roll(edit rolling, 700)
  expect rolling.top == top
  roll(edit rolling, 1)
  expect rolling.top == top + 26
}

test "a low cursor pulls the script up after it" {
  var rolling = Scroll()
  for _ in 0..1900 { rolling.step(560 * pixel) }
  expect rolling.top / pixel == 199
}
