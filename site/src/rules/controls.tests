import ./game { line_y }

fn play(edit run: Game, edit player: Controls, ms: Int) {
  for _ in 0..ms { _ = run.step(player.next_input(run)) }
}

// Clicks the middle of a word, and gives its text.
fn click(run: Game, edit player: Controls, line_index: Int, position: Int) -> Text {
  platform = run.lines[line_index].platforms[position]
  player.aim(platform.span().middle(), line_y(line_index) + 16)
  platform.word.text
}

fn words_said(run: Game) -> List<Text> { run.bulletin.said.map(said => "{said.word.text}") }

test "a route of clicks is followed, whenever each one is made" (seed: Int, delay: u8) {
  var run = Game(seed), player = Controls(), clicked = List<Text>()
  for line_index, position in [2, 0, 2, 1] {
    clicked.push(click(run, edit player, line_index, position))
    play(edit run, edit player, Int(delay) * 4)
  }

  play(edit run, edit player, 6000)
  expect words_said(run) == clicked and player.aims == []
}

test "a click further down waits for the line above it" {
  var run = Game(1), player = Controls()
  second = click(run, edit player, 1, 0)
  play(edit run, edit player, 1000)
  expect words_said(run) == []
  first = click(run, edit player, 0, 0)
  play(edit run, edit player, 3000)
  expect words_said(run) == [first, second]
}

test "a second click on a line replaces the first, and one on a spent line does nothing" {
  var run = Game(1), player = Controls()
  _ = click(run, edit player, 0, 0)
  chosen = click(run, edit player, 0, 2)
  play(edit run, edit player, 2000)
  _ = click(run, edit player, 0, 1)
  play(edit run, edit player, 2000)
  expect words_said(run) == [chosen]
}

test "a jump that's asked for in mid-air is forgotten" {
  var run = Game(1), player = Controls()
  _ = click(run, edit player, 0, 0)
  play(edit run, edit player, 200)
  player.jump()
  play(edit run, edit player, 3000)
  expect run.next_index == 1
}

test "the later of two held keys wins, until it's let go" {
  run = Game(1)
  var player = Controls()
  player.hold(:left)
  player.hold(:right)
  expect player.next_input(run).stride > 0
  player.release(:right)
  expect player.next_input(run).stride < 0
  player.release(:left)
  expect player.next_input(run) == Input {}
}
