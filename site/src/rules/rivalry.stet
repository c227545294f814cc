// How a run compares with its rival's. Nothing here can change either of them.
import ./game { Game }
import ./recording { Recording }

// The run's viewers, less those that the rival had won on the lines that it has reached.
pub fn lead(run: Game, rival: Recording) -> Int {
  reached = rival.landings.filter(landing => landing.line_index < run.next_index)
  run.ratings.viewers - reached.sum(landing => landing.viewers_won)
}
