// How a run compares with its rival's. Nothing here can change either of them.
import ./game { Game }
import ./recording { Recording }

// The run's viewers, less those that the rival had won on the lines that it has reached.
pub fn lead(run: Game, rival: Recording) -> Int {
  reached = rival.landings.filter(landing => landing.line_index < run.next_index)
  run.ratings.viewers - reached.sum(landing => landing.viewers_won)
}

pub type Outcome = won(margin: Int) | lost(margin: Int) | dead_heat

// Unlike the lead, this counts all of the rival's viewers, even on lines that the run never
// reached.
pub fn outcome(run: Game, rival: Recording) -> Outcome {
  margin = run.ratings.viewers - rival.viewers
  if margin > 0 { :won(margin) } else if margin < 0 { :lost(-margin) } else { :dead_heat }
}
