import ./helpers { bulletin_of }

fn score(script: Str) -> (Int, Int) {
  var audience = Ratings()
  for said in bulletin_of(script).said { _ = audience.hear(said) }
  (audience.viewers, audience.multiplier)
}

// This is worth 1,000 + 800 + 700 + 700 + 100 viewers.
const story = "A PIG WEDS NASA ALLEGEDLY. "

expect score(story) == (3300, 2)
expect score(story + "HEN") == (3300 + 1600, 2)
expect score(story + "AGAIN. HEN") == (3300 + 800, 1)
expect score(story.repeat(6)) == (3300 * (1 + 2 + 3 + 4 + 5 + 5), 5)

test "the second edition's words win viewers by their length" {
  (before, word, won) = each(
    ("", "SLOTH", 600),
    ("SLOTH", "JUGGLES", 400),
    ("SLOTH JUGGLES", "DOUGHNUT", 300),
    ("SLOTH", "MARINATES", 200),
    ("SLOTH JUGGLES DOUGHNUT", "LOUDLY.", 400),
  )
  expect score("{before} {word}").0 - score(before).0 == won
}
