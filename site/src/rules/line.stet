// A line of the prompter, on which each word is a platform. Lines are set on a grid of cells, a
// letter to each, as a real prompter's are.
import ./grammar { Stage, can_continue }
import ./lexicon { Word }

pub const columns = 40
pub const least_gap = 2

// These are in pixels of the drawing.
pub const cell_width = 16
pub const line_width = columns * cell_width

// A stretch across the screen, in pixels. The drawing and the physics both take a platform's from
// `Platform.span`, so they can't disagree about how wide it is.
pub data Span { left: Int, right: Int }

pub fn Span.width(self) -> Int { @right - @left }

pub fn Span.middle(self) -> Int { (@left + @right) / 2 }

pub data Platform { word: Word, column: Int }

pub fn Platform.span(self) -> Span {
  claim result.left == @column * cell_width
  claim result.right - result.left == @word.text.size * cell_width

  Span { left: @column * cell_width, right: (@column + @word.text.size) * cell_width }
}

pub type Line { pub readonly platforms: List<Platform> }
  claim suit_every_stage(@platforms)
  claim are_spaced(@platforms, columns)
  claim repeat_no_word(@platforms)

pub fn Line.new(take platforms: List<Platform>) -> Line {
  proved require suit_every_stage(platforms) and are_spaced(platforms, columns)
  proved require repeat_no_word(platforms)

  Line { platforms }
}

// A line is on screen long before anyone knows what the player will land on above it. So it has a
// word for every stage that the sentence could be at, and never needs rewriting.
pub spec fn suit_every_stage(platforms: [Platform]) -> Bool {
  every stage: Stage {
    any platform in platforms { can_continue(stage, platform.word.part) }
  }
}

// No two platforms read the same.
pub spec fn repeat_no_word(platforms: [Platform]) -> Bool {
  every i, platform in platforms {
    every later in i + 1..platforms.size { platform.word.text != platforms[later].word.text }
  }
}

// The platforms all lie between the left edge and `last_column`, and have gaps between them.
pub spec fn are_spaced(platforms: [Platform], last_column: Int) -> Bool {
  every i, platform in platforms {
    end = platform.column + platform.word.text.size
    0 <= platform.column
      and end <= last_column
      and every later in i + 1..platforms.size { end + least_gap <= platforms[later].column }
  }
}
