// The run that's on the prompter, the player's controls, and the frame loop that plays it.
import ./delivery
import ./rules/controls { Controls, Key }
import ./rules/cursor { pixel }
import ./rules/game { Game }
import ./rules/writer { Seed }

// A frame that comes later than this slows the game down, so that a stall can't end a run.
const longest_frame_ms = 100

// The first run is dealt as the page loads, and waits behind the title card.
pub var run = Game(fresh_seed())
pub var controls = Controls()

pub fn fresh_seed() -> Seed { Seed.latest(Random.below(1_000_000_000)) }

pub fn deal(seed: Seed) {
  @run = Game(seed)
  @controls = Controls()
}

pub fn hold(key: Key) { @controls.hold(key) }

pub fn release(key: Key) { @controls.release(key) }

pub fn release_all() {
  for key in Key.all { release(key) }
}

pub fn jump() { @controls.jump() }

// Aims at a point of the screen.
pub fn aim(x: Int, y: Int) { @controls.aim(x, y + @run.scroll.top / pixel) }

pub fn play_until_over() {
  var last_frame = await Window.next_frame()
  while not @run.is_over() {
    now = await Window.next_frame()
    play(ms_between(last_frame, now))
    last_frame = now
  }
}

// Each time is rounded, and not the gap, so that no fraction of a millisecond is lost.
fn ms_between(last_frame: F64, now: F64) -> Int {
  (now.floor() - last_frame.floor()).to_int_clamped(0, longest_frame_ms)
}

fn play(ms: Int) {
  for _ in 0..ms {
    if @run.step(@controls.next_input(@run)) is some(landing) { delivery.read_out(landing.said) }
  }
}
