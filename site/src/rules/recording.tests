import ./cursor
import ./scroll
import ./helpers { cactus_route, cactus_seed, play_moves, play_route, word_for }

fn pick(line_index: Int, text: Str) -> Pick { Pick { line_index, word: word_for(text) } }

test "a missed line ends the streak in a replay, as it did in the run" {
  recorded = Recording.of(play_route(cactus_seed, cactus_route))
  replayed = replay(cactus_seed, recorded.picks()) else panic("it was refused")
  won = replayed.landings.map(landing => landing.viewers_won)
  expect won == [500, 700, 500, 800, 600, 700, 700, 100, 200]
  expect replayed.viewers == 4800 and recorded.viewers == 4800
}

test "any run replays to the same landings, words and audience" (seed: Seed, moves: [u8; 30]) {
  recorded = Recording.of(play_moves(seed, moves))
  expect replay(seed, recorded.picks()) == recorded
}

test "a replay takes one word at most from each line, in order, and only a word that's there" {
  (cactus, bans) = (pick(0, "CACTUS"), pick(1, "BANS"))
  expect replay(cactus_seed, [cactus, bans])?.viewers == 1200
  expect replay(cactus_seed, [bans, cactus]) is none
  expect replay(cactus_seed, [cactus, pick(0, "ZEUS")]) is none
  expect replay(cactus_seed, [cactus, pick(each(-1, 2, Int.max_value()), "BANS")]) is none
}

test "a replay reaches as far as a run could, and no further" {
  seed = Seed.latest(1)
  var lines = Script(seed)
  for _ in 0..most_lines - 1 { _ = lines.next_line() }
  last = Pick { line_index: most_lines - 1, word: lines.next_line().platforms[0].word }
  beyond = Pick { line_index: most_lines, word: lines.next_line().platforms[0].word }
  expect replay(seed, [last]) is not none and replay(seed, [beyond]) is none
}

// A story's landings cost more time than its breath gives back, so nobody gets further than this.
test "a cursor that fell at top speed through every line would be caught before the last" {
  var rising = scroll.Scroll(), y = game.cue_mark_y * cursor.pixel
  while y > rising.top {
    y += cursor.top_fall_speed
    rising.step(y)
  }

  expect y < game.line_y(most_lines - 1) * cursor.pixel
}
