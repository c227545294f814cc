import ./game { line_y }
import ./writer { Seed }

fn play(edit run: Game, edit player: Controls, ms: Int) {
  for _ in 0..ms { _ = run.step(player.next_input(run)) }
}

// Clicks the middle of a word, and gives its text.
fn click(run: Game, edit player: Controls, line_index: Int, position: Int) -> Text {
  platform = run.lines[line_index].platforms[position]
  player.aim(platform.span().middle(), line_y(line_index) + 16)
  platform.word.text
}

fn words_said(run: Game) -> List<Text> { run.bulletin.said.map(said => "{said.word.text}") }

test "a route of clicks is followed, whenever each one is made" (seed: Seed, delay: u8) {
  var run = Game(seed), player = Controls(), clicked = List<Text>()
  for line_index, position in [2, 0, 2, 1] {
    clicked.push(click(run, edit player, line_index, position))
    play(edit run, edit player, Int(delay) * 4)
  }

  play(edit run, edit player, 6000)
  expect words_said(run) == clicked and player.aims == []
}

// A cursor that has missed a line has no jump to help it, and is already falling at full speed.
test "after a miss, either end of the next line is still within reach" (seed: Seed) {
  var run = Game(seed), player = Controls()
  is_leftward = each(true, false)
  (missed, below) = (copy run.lines[0].platforms, copy run.lines[1].platforms)
  gap = if is_leftward {
    missed[missed.size - 1].span().left - 6
  } else {
    missed[0].span().right + 6
  }

  player.aim(gap, line_y(0))
  word = click(run, edit player, 1, if is_leftward { 0 } else { below.size - 1 })
  play(edit run, edit player, 4000)
  expect words_said(run) == [word] and run.next_index == 2
}

test "a click further down waits for the line above it" {
  var run = Game(Seed.latest(1)), player = Controls()
  second = click(run, edit player, 1, 0)
  play(edit run, edit player, 1000)
  expect words_said(run) == []
  first = click(run, edit player, 0, 0)
  play(edit run, edit player, 3000)
  expect words_said(run) == [first, second]
}

test "a second click on a line replaces the first, and one on a spent line does nothing" {
  var run = Game(Seed.latest(1)), player = Controls()
  _ = click(run, edit player, 0, 0)
  chosen = click(run, edit player, 0, 2)
  play(edit run, edit player, 2000)
  _ = click(run, edit player, 0, 1)
  play(edit run, edit player, 2000)
  expect words_said(run) == [chosen]
}

test "a jump that's asked for in mid-air is forgotten" {
  var run = Game(Seed.latest(1)), player = Controls()
  _ = click(run, edit player, 0, 0)
  play(edit run, edit player, 200)
  player.jump()
  play(edit run, edit player, 3000)
  expect run.next_index == 1
}

test "the later of two held keys wins, until it's let go" {
  run = Game(Seed.latest(1))
  var player = Controls()
  player.hold(:left)
  player.hold(:right)
  expect player.next_input(run).stride > 0
  player.release(:right)
  expect player.next_input(run).stride < 0
  player.release(:left)
  expect player.next_input(run) == Input {}
}

test "a key takes over from a click" {
  run = Game(Seed.latest(1))
  var player = Controls()
  _ = click(run, edit player, 0, 0)
  player.hold(:right)
  expect player.aims == [] and player.next_input(run) == Input { stride: 123 }
}

test "a held key builds up to full speed, and its repeats don't start it again" {
  run = Game(Seed.latest(1))
  var player = Controls()
  for ms in 1..=130 {
    player.hold(:right)
    expect player.next_input(run).stride == min(120 + 3 * ms, 480)
  }
}
