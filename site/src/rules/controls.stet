// Turns keys and clicks into the input for each step of a run.
import ./cursor { Input, Stride, pixel, run_speed }
import ./game { Game }

// The keys that steer.
pub table Key | sign: Int {
  left        | -1
  a           | -1
  right       | 1
  d           | 1
}

// A held key builds up to full speed, so that a tap makes a small correction.
const first_stride = 120
const stride_gain = 3

// A spot on a line that the player has pointed at. `x` is in pixels.
pub data Aim { key line_index: Int, x: Int }

// If several keys are held, the latest wins.
pub type Controls {
  held: List<Key> = [],
  held_ms: Int = 0,
  wants_jump: Bool = false,
  pub readonly aims: List<Aim> = [],
}

pub fn Controls.new() -> Controls { Controls {} }

pub fn Controls.hold(edit self, key: Key) {
  if @held.has(key) { return }
  @held.push(key)
  @held_ms = 0
  @aims.clear()
}

pub fn Controls.release(edit self, key: Key) { @held.retain(other => other != key) }

pub fn Controls.jump(edit self) { @wants_jump = true }

// Aims at a point of the script, in pixels. Each line keeps its own aim, so a player can plan a
// route, and clicking ahead doesn't spoil a jump that's under way.
pub fn Controls.aim(edit self, x: Int, y: Int) {
  line_index = game.line_near(y)
  @aims.retain(other => other.line_index != line_index)
  @aims.push(Aim { line_index, x })
}

pub fn Controls.next_input(edit self, run: Game) -> Input {
  @aims.retain(aim => aim.line_index >= run.next_index)

  // A jump that was saved up in mid-air would drop the cursor straight through the next word.
  if run.cursor.footing is none { @wants_jump = false }

  if @aims.first_where(aim => aim.line_index == run.next_index) is some(aim) {
    return Input { stride: stride_for(aim.x * pixel - run.cursor.x), jumps: true }
  }

  key = @held.last() else return Input { jumps: @wants_jump }
  @held_ms += 1
  Input {
    stride: stride_for(key.sign * (first_stride + stride_gain * @held_ms)),
    jumps: @wants_jump,
  }
}

fn stride_for(distance: Int) -> Stride { distance.clamp(-run_speed, run_speed) }
