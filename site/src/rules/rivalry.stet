// How a run compares with its rival's. Nothing here can change either of them.
import ./game { Game }
import ./recording { Recording }

// The run's viewers, less those that the rival had won on the lines that it has reached.
pub fn lead(run: Game, rival: Recording) -> Int {
  // A rival counts for nothing before their first word, and in full once their last is reached.
  claim run.ratings.viewers - rival.viewers <= result <= run.ratings.viewers
  claim if (every landing in rival.landings { run.next_index <= landing.line_index }) {
    result == run.ratings.viewers
  }

  claim if (every landing in rival.landings { landing.line_index < run.next_index }) {
    result == run.ratings.viewers - rival.viewers
  }

  prove every landing in rival.landings { landing.viewers_won >= 0 }
  reached = rival.landings.filter(landing => landing.line_index < run.next_index)
  run.ratings.viewers - reached.sum(landing => landing.viewers_won)
}

pub type Outcome = won(margin: Int) | lost(margin: Int) | dead_heat

// Unlike the lead, this counts all of the rival's viewers, even on lines that the run never
// reached.
pub fn outcome(run: Game, rival: Recording) -> Outcome {
  claim match result {
    :won(gap) => gap > 0 and run.ratings.viewers == rival.viewers + gap
    :lost(gap) => gap > 0 and run.ratings.viewers + gap == rival.viewers
    :dead_heat => run.ratings.viewers == rival.viewers
  }

  margin = run.ratings.viewers - rival.viewers
  if margin > 0 { :won(margin) } else if margin < 0 { :lost(-margin) } else { :dead_heat }
}
