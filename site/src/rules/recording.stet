// A finished run, as a link carries it and as a challenger meets it.
import ./bulletin { Bulletin }
import ./game { Game, Landing }
import ./lexicon { Word }
import ./ratings { Ratings }
import ./writer { Writer }

// No run gets this far. Within half an hour the scroll outruns a cursor in free fall, which has by
// then passed some 19,300 lines. So a link can't keep the writer busy by naming a later one.
pub const most_lines = 20_000

pub type Recording {
  pub readonly seed: Int,
  pub readonly landings: List<Landing>,
  pub readonly bulletin: Bulletin,
  pub readonly viewers: Int,
}

pub fn Recording.of(run: Game) -> Recording {
  Recording {
    seed: run.seed,
    landings: run.landings,
    bulletin: run.bulletin,
    viewers: run.ratings.viewers,
  }
}

// A word that was landed on, and its line. Any line before it that has no pick was missed.
pub data Pick { line_index: Int, word: Word }

pub fn Recording.picks(self) -> List<Pick> {
  @landings.map(landing => Pick { line_index: landing.line_index, word: landing.platform.word })
}

// Works out what these picks earn on a seed's script. It gives none if no run could make them.
pub fn replay(seed: Int, picks: [Pick]) -> Recording? {
  var script = Writer(seed), next_index = 0
  var landings = List<Landing>(), spoken = Bulletin(), audience = Ratings()
  for pick in picks {
    line_index = pick.line_index
    if not (next_index <= line_index < most_lines) { return none }
    if next_index < line_index { audience.break_streak() }
    for _ in next_index..line_index { _ = script.next_line() }

    platform = try script.next_line().platforms.first_where(each => each.word == pick.word)
    said = spoken.say(platform.word)
    landings.push(Landing { line_index, platform, said, viewers_won: audience.hear(said) })
    next_index = line_index + 1
  }

  Recording { seed, landings, bulletin: spoken, viewers: audience.viewers }
}
