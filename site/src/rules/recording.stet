// A finished run, as a link carries it and as a challenger meets it.
import ./bulletin { Bulletin }
import ./game { Game }
import ./lexicon { Word }
import ./ratings { Ratings }
import ./scoring { Landing, are_scored, streak_at }
import ./script { Script, line_of }
import ./writer { Seed }

// No run gets this far. Within half an hour the scroll outruns a cursor in free fall, which has by
// then passed some 19,300 lines. So a link can't keep the writer busy by naming a later one.
pub const most_lines = 20_000

pub type Recording {
  pub readonly seed: Seed,
  pub readonly landings: List<Landing>,
  pub readonly bulletin: Bulletin,
  pub readonly viewers: Int,
}
  // Its bulletin is exactly the words that were landed on, in order.
  claim @bulletin.said == @landings.map(landing => landing.said)
  claim are_on_script(@landings, @seed)
  // Its audience is what those landings, and the lines that were missed between them, earn.
  claim are_scored(@landings) and @viewers == @landings.sum(landing => landing.viewers_won)

// Each word is on its line of the seed's script, and no line gives two.
spec fn are_on_script(landings: [Landing], seed: Seed) -> Bool {
  every i, landing in landings {
    landing.said.word == landing.platform.word
      and line_of(seed, landing.line_index) is some(written)
      and written.platforms.has(landing.platform)
      and 0 <= landing.line_index
      and (i == 0 or landings[i - 1].line_index < landing.line_index)
  }
}

pub fn Recording.of(run: Game) -> Recording {
  claim result.seed == run.script.seed and result.landings == run.landings
  claim result.viewers == run.ratings.viewers

  Recording {
    seed: run.script.seed,
    landings: run.landings,
    bulletin: run.bulletin,
    viewers: run.ratings.viewers,
  }
}

// A word that was landed on, and its line. Any line before it that has no pick was missed.
pub data Pick { line_index: Int, word: Word }

pub fn Recording.picks(self) -> List<Pick> {
  @landings.map(landing => Pick { line_index: landing.line_index, word: landing.platform.word })
}

spec fn can_be_played(picks: [Pick], seed: Seed) -> Bool {
  every i, pick in picks {
    0 <= pick.line_index < most_lines
      and (i == 0 or picks[i - 1].line_index < pick.line_index)
      and line_of(seed, pick.line_index) is some(written)
      and any platform in written.platforms { platform.word == pick.word }
  }
}

// Works out what these picks earn on a seed's script. It gives none if no run could make them.
pub fn replay(seed: Seed, picks: [Pick]) -> Recording? {
  claim (result is not none) == can_be_played(picks, seed)
  claim if result is some(recorded) { recorded.seed == seed and recorded.picks() == picks }

  var lines = Script(seed), landings = List<Landing>(), spoken = Bulletin(), audience = Ratings()
  for done, pick in picks {
    invariant lines.written == if done == 0 { 0 } else { picks[done - 1].line_index + 1 }
    invariant can_be_played(picks[..done], seed) and are_on_script(landings, seed)
    invariant landings.size == done and every i, landing in landings {
      picks[i] == Pick { line_index: landing.line_index, word: landing.platform.word }
    }

    invariant are_scored(landings) and audience.multiplier == streak_at(landings, lines.written)

    if not (lines.written <= pick.line_index < most_lines) { return none }
    if lines.written < pick.line_index { audience.break_streak() }
    while lines.written < pick.line_index {
      invariant lines.seed == seed and lines.written <= pick.line_index

      _ = lines.next_line()
    }

    platform = try lines.next_line().platforms.first_where(each => each.word == pick.word)
    _ = scoring.say_and_score(pick.line_index, platform, edit landings, edit spoken, edit audience)
  }

  Recording { seed, landings, bulletin: spoken, viewers: audience.viewers }
}

// The seed and the picks settle all the rest, so a link's replay can't differ from its run.
pub proof fn picks_settle_the_run(played: Recording, replayed: Recording) {
  require played.seed == replayed.seed and played.picks() == replayed.picks()
  claim played.bulletin.said == replayed.bulletin.said and played.viewers == replayed.viewers

  bulletin.words_settle_stumbles(played.bulletin, replayed.bulletin, played.landings.size)
  scoring.words_settle_scores(played.landings, replayed.landings, played.landings.size)
}
