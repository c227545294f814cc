// How the player's cursor runs, jumps and falls.
//
// Time moves a millisecond at a step, and positions are in thousandths of a pixel. So a speed in
// units a step is also in pixels a second, and a run plays out the same at any frame rate.
import ./line { Span, line_width }

pub const pixel = 1000

// These are in pixels.
pub const half_width = 6
pub const height = 26

pub const run_speed = 480
pub const glide_speed = 60
pub const top_fall_speed = 900
const jump_speed = 330
const gravity = 3

// The cursor sticks to a word for a moment, so that a key that's still held doesn't run it straight
// off a narrow one.
const settling_ms = 140

pub type Stride = Int where -run_speed <= it <= run_speed

// What the player is asking for during one step.
pub data Input { stride: Stride = 0, jumps: Bool = false }

// `x` is the cursor's middle, and `y` is its feet, measured down from the top of the script.
pub data Cursor { x: Int, y: Int, fall_speed: Int = 0, footing: Span?, settling: Int = 0 }

// What an overlap is: some thousandth of a pixel is covered both by a cursor whose middle is at
// `x`, and by the pixels from `left` to `right`. Edges that only meet don't overlap.
pub spec fn overlaps(x: Int, left: Int, right: Int) -> Bool {
  any point in x - half_width * pixel..x + half_width * pixel {
    left * pixel <= point < right * pixel
  }
}

pub fn Cursor.is_over(self, span: Span) -> Bool {
  claim if span.left < span.right { result == overlaps(@x, span.left, span.right) }

  @x + half_width * pixel > span.left * pixel and @x - half_width * pixel < span.right * pixel
}

pub fn Cursor.step(edit self, input: Input) {
  claim @y <= old @y + top_fall_speed
  claim if @x != old @x { @y <= old @y + glide_speed }

  if @settling > 0 {
    @settling -= 1
    return
  }

  x = (@x + input.stride).clamp(half_width * pixel, (line_width - half_width) * pixel)
  is_gliding = x != @x
  @x = x

  if @footing is some(span) {
    if input.jumps or not @is_over(span) { @take_off() }
  } else {
    @fall_speed = min(@fall_speed + gravity, if is_gliding { glide_speed } else { top_fall_speed })
    @y += @fall_speed
  }
}

fn Cursor.take_off(edit self) {
  @footing = none
  @fall_speed = -jump_speed
}

pub fn Cursor.land(edit self, span: Span, y: Int) {
  @y = y
  @fall_speed = 0
  @footing = span
  @settling = settling_ms
}
