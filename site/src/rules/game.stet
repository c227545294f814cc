// One run, from the cue to the moment that the cursor leaves the screen.
import ./bulletin { Bulletin }
import ./cursor { Cursor, Input, pixel }
import ./grammar { can_continue }
import ./lexicon
import ./line { Line, Platform, Span, cell_width }
import ./ratings { Ratings }
import ./scoring { Landing, are_scored, say_and_score, streak_at }
import ./script { Script, line_of }
import ./scroll { Scroll, pulling_depth, screen_height }
import ./writer { Seed }

pub const line_spacing = 84
pub const slab_height = 32

// The cursor starts on a plain bar above the first line, since a word would have to be read out.
pub const cue_mark = Span { left: 272, right: 368 }
pub const cue_mark_y = 240

// A glide crosses the whole screen before it sinks by a line, so every word is within reach.
claim line.line_width * cursor.glide_speed < line_spacing * cursor.run_speed

// How far down the script the top of a line is, in pixels.
pub fn line_y(index: Int) -> Int { cue_mark_y + (index + 1) * line_spacing }

// The line whose words are nearest to this height.
pub fn line_near(y: Int) -> Int {
  claim (y - (line_y(result) + slab_height / 2)).abs() <= line_spacing / 2

  (y - line_y(0) + (line_spacing - slab_height) / 2).floor_div(line_spacing)
}

// The claims measure with these, and not with `line_y`, `Platform.span` or `Cursor.is_over`, so
// that a slip in one of those can't hide. A word's edges are those of the cells that its letters
// are in.
spec fn left_of(platform: Platform) -> Int { platform.column * cell_width }

spec fn right_of(platform: Platform) -> Int {
  left_of(platform) + platform.word.text.size * cell_width
}

spec fn is_above(x: Int, platform: Platform) -> Bool {
  cursor.overlaps(x, left_of(platform), right_of(platform))
}

spec fn level_of(index: Int) -> Int { (cue_mark_y + (index + 1) * line_spacing) * pixel }

// `next_index` is the first line that the cursor hasn't yet reached. Those above it are spent.
pub type Game {
  pub readonly script: Script,
  pub readonly lines: List<Line>,
  pub readonly cursor: Cursor,
  pub readonly next_index: Int = 0,
  pub readonly scroll: Scroll = Scroll(),
  pub readonly landings: List<Landing> = [],
  pub readonly bulletin: Bulletin = Bulletin(),
  pub readonly ratings: Ratings = Ratings(),
}
  // She has said exactly the words that were landed on, in order.
  claim @bulletin.said == @landings.map(landing => landing.said)
  claim every landing in @landings { landing.said.word == landing.platform.word }
  // The script is the seed's, however it's played.
  claim every i, written in @lines { line_of(@script.seed, i) == some(written) }
  claim @script.written == @lines.size
  // The audience is what those landings, and the lines that were missed between them, have earned.
  claim are_scored(@landings) and @ratings.viewers == @landings.sum(landing => landing.viewers_won)
  claim @ratings.multiplier == streak_at(@landings, @next_index)
  // There's always a next line.
  claim 0 <= @next_index < @lines.size
  // The cursor hasn't slipped past that line, and those below it are written.
  claim @cursor.y < level_of(@next_index) and @lines.size == @next_index + lines_ahead
  // Each word came from a line that the cursor has reached, and no line gave two.
  claim every i, landing in @landings {
    0 <= landing.line_index < @next_index
      and @lines[landing.line_index].platforms.has(landing.platform)
      and (i == 0 or @landings[i - 1].line_index < landing.line_index)
  }
  // The cursor stands only on top of the word that it has just landed on, and while it overlaps it.
  // Before the first line, it's the same with the cue mark.
  claim if @cursor.footing is some(span) {
    if @landings.last() is some(latest) {
      latest.line_index == @next_index - 1
        and is_above(@cursor.x, latest.platform)
        and (span.left, span.right) == (left_of(latest.platform), right_of(latest.platform))
        and @cursor.y == level_of(latest.line_index)
    } else {
      @next_index == 0
        and cursor.overlaps(@cursor.x, cue_mark.left, cue_mark.right)
        and span == cue_mark
        and @cursor.y == cue_mark_y * pixel
    }
  }
  // The cursor stays within the screen's width.
  claim cursor.half_width * pixel <= @cursor.x <= (line.line_width - cursor.half_width) * pixel
  // Nobody loses by falling off the bottom.
  claim @cursor.y - @scroll.top <= screen_height * pixel

// This many lines below the cursor are enough to fill the screen.
const lines_ahead = screen_height / line_spacing + 2

pub fn Game.new(seed: Seed) -> Game {
  claim result.script.seed == seed and result.landings.is_empty() and not result.is_over()

  var fresh = Script(seed), lines = List<Line>()
  for _ in 0..lines_ahead { lines.push(fresh.next_line()) }
  start = Cursor { x: cue_mark.middle() * pixel, y: cue_mark_y * pixel, footing: cue_mark }
  Game { script: fresh, lines, cursor: start }
}

// How far the cursor's feet are below the top of the screen, in pixels.
pub fn Game.depth(self) -> Int { (@cursor.y - @scroll.top) / pixel }

pub fn Game.is_over(self) -> Bool {
  // Only the top edge ends a run.
  claim result == (@cursor.y - @scroll.top <= 0)

  @cursor.y <= @scroll.top
}

// Plays one millisecond, and gives the landing if there was one.
pub fn Game.step(edit self, input: Input) -> Landing? {
  claim if old @is_over() { identical(self, old self) }
  claim @scroll.speed >= old @scroll.speed
  claim @script.seed == old @script.seed

  // A line never changes once it's written.
  claim every i, written in old @lines { @lines[i] == written }

  // A line is spent when the cursor reaches it, and not before.
  claim if old @is_over() or @cursor.y < level_of(old @next_index) {
    @next_index == old @next_index
  } else {
    @next_index == old @next_index + 1
  }

  // The cursor moves across only as it's steered, so no word can pull it in or push it off.
  claim min(0, input.stride) <= @cursor.x - old @cursor.x <= max(0, input.stride)

  // On reaching a line, the cursor lands if any of it is over a word, and it lands on that word.
  spec next_line = (old @lines)[old @next_index]
  claim every platform in next_line.platforms {
    has_reached = not old @is_over() and @cursor.y >= level_of(old @next_index)
    (result?.platform == some(platform)) == (has_reached and is_above(@cursor.x, platform))
  }

  claim if result is some(landing) {
    next_line.platforms.has(landing.platform) and @landings == old @landings + [landing]
  } else {
    @landings == old @landings
  }

  // A landing leaves the cursor standing, and nothing else does.
  claim if old @cursor.footing is none or result is not none {
    (@cursor.footing is not none) == (result is not none)
  }

  // Unless it jumps, it stays on a word for just as long as it overlaps it.
  claim if old @cursor.footing is not none and not input.jumps {
    if (old @landings).last() is some(latest) {
      (@cursor.footing is not none) == is_above(@cursor.x, latest.platform)
    }
  }

  // She stumbles on just the words that break the grammar, and each one speeds the scroll up.
  claim if result is some(landing) {
    landing.said.is_stumble == not can_continue(old @bulletin.stage, landing.said.word.part)
      and landing.said.is_stumble == (@scroll.speed >= old @scroll.speed + scroll.stumble_speedup)
  }

  // Finishing a story starts a breath, and nothing else does. A step uses up a millisecond of it.
  spec ends_story = old @bulletin.stage == :complete and result?.platform.word.part == :ending
  claim if not old @is_over() {
    least = if ends_story { scroll.breath_ms } else { 0 }
    @scroll.breath_left == max(old @scroll.breath_left - 1, least)
  }

  // The script rises, except during a breath. Then it moves only if a low cursor pulls it.
  claim if old @scroll.breath_left > 0 {
    @scroll.top == old @scroll.top or old (@cursor.y - @scroll.top) > (pulling_depth - 1) * pixel
  } else {
    old @is_over() or @scroll.top >= old @scroll.top + old @scroll.speed
  }

  if @is_over() { return none }
  @cursor.step(input)
  @scroll.step(@cursor.y)

  index = @next_index
  if @cursor.y < line_y(index) * pixel { return none }
  touched = @lines[index].platforms.first_where(platform => @cursor.is_over(platform.span()))
  @next_index += 1
  @lines.push(@script.next_line())
  if touched is none { @ratings.break_streak() }
  landing = say_and_score(index, try touched, edit @landings, edit @bulletin, edit @ratings)
  @land(landing)
  landing
}

fn Game.land(edit self, landing: Landing) {
  proved require @landings.last() == some(landing) and landing.line_index == @next_index - 1
  proved require @cursor.y >= level_of(landing.line_index) and is_above(@cursor.x, landing.platform)
  claim @scroll.breath_left
    == if landing.said.ends_story() {
      max(old @scroll.breath_left, scroll.breath_ms)
    } else {
      old @scroll.breath_left
    }

  @cursor.land(landing.platform.span(), line_y(landing.line_index) * pixel)
  if landing.said.is_stumble { @scroll.speed_up() }
  if landing.said.ends_story() { @scroll.take_breath() }
}

// Whatever the player has done so far, they're never forced to stumble.
pub proof fn is_never_stuck(game: Game) {
  claim any platform in game.lines[game.next_index].platforms {
    can_continue(game.bulletin.stage, platform.word.part)
  }
}

// Nor can they land just anywhere, since the next line also has a word that doesn't fit.
pub proof fn always_has_a_choice(game: Game) {
  claim any platform in game.lines[game.next_index].platforms {
    not can_continue(game.bulletin.stage, platform.word.part)
  }
}

// However long a run on a fresh script lasts, TODDLER is never offered, and so never said.
pub proof fn never_deals_toddler(game: Game, number: Int) {
  require game.script.seed == Seed.latest(number)
  claim every written in game.lines {
    every platform in written.platforms { platform.word.text != "TODDLER" }
  }

  claim every said in game.bulletin.said { said.word.text != "TODDLER" }

  prove every word in lexicon.words_in(lexicon.latest_edition) { word.text != "TODDLER" }
}

// A line is written before it comes on screen, so the script never runs out.
pub proof fn fills_the_screen(game: Game) {
  claim game.is_over() or level_of(game.lines.size) > game.scroll.top + screen_height * pixel
}

// All of each word is on the screen, and the cursor can't overlap two words of a line at once.
pub proof fn can_tell_words_apart(written: Line, x: Int) {
  claim every i, platform in written.platforms {
    0 <= left_of(platform)
      and right_of(platform) <= line.line_width
      and every later in written.platforms[i + 1..] {
        not (is_above(x, platform) and is_above(x, later))
      }
  }
}
