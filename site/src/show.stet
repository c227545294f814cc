// The state of the page: the run that's being played, and the loop that drives it.
import ./rules/cursor { Input }
import ./rules/game { Game }

pub type Phase = standing_by | on_air | off_air

// A frame that comes later than this slows the game down, so that a stall can't end a run.
const longest_frame_ms = 100

pub var phase = Phase.standing_by
pub var run = new_run()

fn new_run() -> Game { Game(Random.below(1_000_000_000)) }

pub fn go_live() {
  if @phase == :off_air { @run = new_run() }
  @phase = :on_air
}

task roll {
  run while @phase == :on_air

  var last_frame = await Window.next_frame()
  while not @run.is_over() {
    now = await Window.next_frame()
    play((now.floor() - last_frame.floor()).to_int_clamped(0, longest_frame_ms))
    last_frame = now
  }

  @phase = :off_air
}

fn play(ms: Int) {
  for _ in 0..ms { _ = @run.step(Input {}) }
}
