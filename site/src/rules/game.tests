import ./helpers { jump_to }
import ./lexicon { Edition }

fn idle(edit game: Game, ms: Int) {
  for _ in 0..ms { _ = game.step(Input {}) }
}

fn next_platform(game: Game, fits: Bool) -> Platform {
  game.lines[game.next_index].platforms.first_where(platform => {
    can_continue(game.bulletin.stage, platform.word.part) == fits
  }) else panic("the line has no such word")
}

test "a player who does nothing is carried off the top, and nothing is said" {
  // After 2 s of rest come 2 s each at 26, 27, 28 and 29 pixels a second, and then 20 pixels at 30.
  var game = Game(Seed.latest(1))
  idle(edit game, 10_660)
  expect not game.is_over()
  idle(edit game, 20)
  expect game.is_over() and game.bulletin.transcript() == ""
}

test "the transcript is the words landed on, right or wrong" (seed: Seed, choices: [Bool; 8]) {
  var game = Game(seed), expected = List<Text>()
  for fits in choices {
    platform = next_platform(game, fits)
    expect jump_to(edit game, platform.span().middle())?.said.is_stumble == not fits
    expected.push(platform.word.text)
  }

  expect game.bulletin.transcript().replace("\n", " ") == expected.join(" ")
}

test "a word is said once, however long the cursor stands on it" {
  var game = Game(Seed.latest(1))
  _ = jump_to(edit game, next_platform(game, true).span().middle())
  idle(edit game, 3000)
  expect game.bulletin.said.size == 1
}

test "one pixel over a word is a landing, and one more is a miss" (seed: Seed) {
  span = Game(seed).lines[0].platforms[1].span()
  for (x, lands) in [
    (span.left - 6, false),
    (span.left - 5, true),
    (span.right + 5, true),
    (span.right + 6, false),
  ] {
    var game = Game(seed)
    expect (jump_to(edit game, x) is not none) == lands
    expect game.bulletin.said.size == if lands { 1 } else { 0 }
  }
}

test "the cursor stays on a word until its last pixel leaves it, at either end" (seed: Seed) {
  platform = Game(seed).lines[0].platforms[1]
  left = platform.column * 16
  for (edge, stride) in [(left - 6, -100), (left + platform.word.text.size * 16 + 6, 100)] {
    var game = Game(seed)
    _ = jump_to(edit game, left + 8)
    while game.cursor.footing is not none { _ = game.step(Input { stride }) }
    expect game.cursor.x == edge * pixel
  }
}

test "the far end of each line can be reached from the near end of the one above" (seed: Seed) {
  var game = Game(seed)
  for i in 0..4 {
    platforms = copy game.lines[i].platforms
    platform = platforms[if i % 2 == 0 { 0 } else { platforms.size - 1 }]
    x = if i % 2 == 0 { platform.span().left } else { platform.span().right }
    expect jump_to(edit game, x)?.platform == platform
  }
}

test "a stumble speeds the scroll up, and a word that fits doesn't" {
  fits = each(true, false)
  var game = Game(Seed.latest(1))
  _ = jump_to(edit game, next_platform(game, fits).span().middle())
  expect game.scroll.speed == if fits { 25 } else { 30 }
}

// Lands on a word, once the cursor is too high on the screen to pull the script, and gives the
// milliseconds for which the script then stands still.
fn rest_after(edit game: Game, platform: Platform) -> Int {
  while game.depth() > 200 { idle(edit game, 1) }
  expect jump_to(edit game, platform.span().middle())?.platform == platform
  top = game.scroll.top
  var rest = -1
  while game.scroll.top == top {
    idle(edit game, 1)
    rest += 1
  }

  rest
}

test "the script rests for 0.7 s after each story, and after no other word, even a wrong ending" {
  edition = each(Edition.first, Edition.second)
  var game = Game(Seed { edition, number: each(1, 2, 3) })
  var has_tried_wrong_ending = false
  while game.bulletin.finished_stories() < 2 or not has_tried_wrong_ending {
    ending = game.lines[game.next_index].platforms.first_where(other => other.word.part == :ending)
    is_complete = game.bulletin.stage == :complete
    if ending is some(platform) and (is_complete or not has_tried_wrong_ending) {
      expect rest_after(edit game, platform) == if is_complete { 700 } else { 0 }
      if not is_complete { has_tried_wrong_ending = true }
    } else {
      expect rest_after(edit game, next_platform(game, true)) == 0
    }
  }
}

test "a perfect player never has to stumble, and is still caught in the end" {
  edition = each(Edition.first, Edition.second)
  var game = Game(Seed { edition, number: each(1, 2, 3) })
  while not game.is_over() {
    _ = jump_to(edit game, next_platform(game, true).span().middle())
    expect line_y(game.lines.size) * pixel > game.scroll.top + screen_height * pixel
  }

  expect game.bulletin.stumbles() == 0 and game.bulletin.said.size == game.next_index
  expect 120_000 < game.scroll.elapsed_ms < 360_000
}

// Plays as someone who thinks before each jump and gets one word in twelve wrong. It gives the
// seconds that they last, and the stories that they finish.
fn mortal_run(thinking_ms: Int) -> (Int, Int) {
  var game = Game(Seed.latest(1))
  while not game.is_over() {
    idle(edit game, thinking_ms)
    _ = jump_to(edit game, next_platform(game, game.next_index % 12 != 6).span().middle())
  }

  (game.scroll.elapsed_ms / 1000, game.bulletin.finished_stories())
}

test "a hesitant player gets most of a minute, and a quick one gets a long bulletin" {
  expect mortal_run(1500).0 >= 45
  expect mortal_run(300).1 >= 8
}
