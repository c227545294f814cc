// How fast the script rises. It uses the units of cursor.stet.
import ./cursor { pixel }

pub const screen_height = 640

pub const first_speed = 25
pub const stumble_speedup = 5
const ms_between_speedups = 2000

// The scroll waits while she takes a breath, before her first story and after each one.
const first_breath_ms = 2000
pub const breath_ms = 700

// Below this depth the cursor pulls the script up after it, so that a quick player never has to
// wait for the next line, or falls out of sight.
pub const pulling_depth = 360
const pulling_ms = 250

// `top` is the height in the script that's at the top of the screen.
pub type Scroll {
  pub readonly top: Int = 0,
  pub readonly speed: Int = first_speed,
  pub readonly elapsed_ms: Int = 0,
  pub readonly breath_left: Int = first_breath_ms,
}
  claim @speed >= first_speed and @top >= 0 and @breath_left >= 0

pub fn Scroll.new() -> Scroll { Scroll {} }

pub fn Scroll.step(edit self, cursor_y: Int) {
  claim @speed >= old @speed and @top >= old @top

  @elapsed_ms += 1
  if @elapsed_ms % ms_between_speedups == 0 { @speed += 1 }
  @top += max(0, cursor_y - @top - pulling_depth * pixel) / pulling_ms
  if @breath_left > 0 { @breath_left -= 1 } else { @top += @speed }
}

pub fn Scroll.speed_up(edit self) { @speed += stumble_speedup }

pub fn Scroll.take_breath(edit self) { @breath_left = max(@breath_left, breath_ms) }
