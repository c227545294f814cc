import ./bulletin { Bulletin }
import ./cursor { Input, pixel }
import ./game { Game }
import ./grammar { can_continue }
import ./lexicon { Word }
import ./link
import ./recording
import ./scoring { Landing }
import ./writer { Seed }

pub fn word_for(text: Str) -> Word { lexicon.look_up(text) else panic("that isn't a word") }

pub const second_edition_additions = """
  FLAMINGO SLOTH KANGAROO MERMAID ZOMBIE DOUGHNUT CLEOPATRA GODZILLA JUGGLES CONFUSES MARINATES
  OUTRUNS SQUEAKY MOULDY LOUDLY. SIDEWAYS.
  """

pub fn bulletin_of(script: Str) -> Bulletin {
  var spoken = Bulletin()
  for text in script.words() { _ = spoken.say(word_for(text)) }
  spoken
}

// Jumps, steers for `x`, and plays until the cursor reaches the next line.
pub fn jump_to(edit game: Game, x: Int) -> Landing? {
  index = game.next_index
  while game.next_index == index and not game.is_over() {
    stride = (x * pixel - game.cursor.x).clamp(-cursor.run_speed, cursor.run_speed)
    if game.step(Input { stride, jumps: true }) is some(landing) { return landing }
  }

  none
}

// The script that begins BIGFOOT OUTWITS CACTUS ZEUS INDOORS., in the first edition.
pub const cactus_seed = Seed { edition: :first, number: 330_359_800 }

// A run on it that wins 4,800 viewers. A "_" is a fall through a gap.
pub const cactus_route = "CACTUS BANS WIZARD BUT SNAIL SUES SOCK OVERNIGHT. _ SCIENTIST"
pub const cactus_link = "68-330359800-cactus-bans-wizard-but-snail-sues-sock-overnight1scientist"

pub const cactus_stories: List<Text> = [
  "CACTUS BANS WIZARD BUT SNAIL SUES SOCK OVERNIGHT.",
  "SCIENTIST",
]

// The script that going live first deals in a page test, and a run on it that wins 3,900 viewers.
pub const squid_seed = Seed { edition: :second, number: 330_359_800 }
pub const squid_route = "YOUR TIPSY SQUID JUGGLES BADGER ONLINE. _ SOCK"
pub const squid_link = "55-330359800v2-your-tipsy-squid-juggles-badger-online1sock"

// A shorter run on it, which wins 1,900 viewers.
pub const cow_link = "28-330359800v2-your-cow1juggles"

fn fall_through(edit run: Game) {
  expect jump_to(edit run, run.lines[run.next_index].platforms[0].span().right + 16) is none
}

pub fn play_route(seed: Seed, route: Str) -> Game {
  var run = Game(seed)
  for text in route.words() {
    if run.lines[run.next_index].platforms.first_where(each => each.word.text == text)
        is some(found) {
      expect jump_to(edit run, found.span().middle())?.said.word.text == text
    } else {
      expect text == "_"
      fall_through(edit run)
    }
  }

  run
}

// One move in sixteen is a miss and one is a stumble, so that there's time for a streak to build.
pub fn play_moves(seed: Seed, moves: [u8]) -> Game {
  var run = Game(seed)
  for move in moves {
    if move % 16 == 1 {
      fall_through(edit run)
      continue
    }

    choices = run.lines[run.next_index].platforms.filter(platform => {
      can_continue(run.bulletin.stage, platform.word.part) == (move % 16 != 2)
    })

    ending = choices.first_where(platform => platform.word.part == :ending)
    _ = jump_to(edit run, (ending else choices[Int(move) % choices.size]).span().middle())
  }

  run
}

// The link of a run with this many words, which all fit, and which end a story whenever they can.
pub fn link_of_size(words: Int) -> Text {
  var script = writer.Writer(cactus_seed), spoken = Bulletin(), picks = List<recording.Pick>()
  for line_index in 0..words {
    fitting = script.next_line().platforms
      .map(each => each.word)
      .filter(word => can_continue(spoken.stage, word.part))
    word = fitting.first_where(each => each.part == :ending) else fitting[0]
    _ = spoken.say(word)
    picks.push(recording.Pick { line_index, word })
  }

  link.encode(:challenge(recording.replay(cactus_seed, picks) else panic("it was refused")))
}

// The link of a run that landed on just this word, on its script's first line.
pub fn link_opening_with(text: Str) -> Text {
  picks = [recording.Pick { line_index: 0, word: word_for(text) }]
  for number in 0..10_000 {
    recorded = recording.replay(Seed.latest(number), picks) else continue
    return link.encode(:challenge(recorded))
  }

  panic("no script opens with it")
}
