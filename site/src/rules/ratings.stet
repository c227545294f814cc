// The score, which is counted in viewers.
import ./bulletin { Said }
import ./lexicon { Word, longest_word }

pub const top_multiplier = 5

// Each story that's finished raises the multiplier, until a stumble or a missed line.
pub type Ratings { pub readonly viewers: Int = 0, pub readonly multiplier: Int = 1 }
  claim @viewers >= 0 and 1 <= @multiplier <= top_multiplier

pub fn Ratings.new() -> Ratings { Ratings {} }

// A short word is a narrow landing, so it's worth more.
fn worth(word: Word) -> Int { 100 * (longest_word + 1 - word.text.size) }

// Gives the viewers that this word wins.
pub fn Ratings.hear(edit self, said: Said) -> Int {
  claim @viewers == old @viewers + result
  claim if said.is_stumble { result == 0 and @multiplier == 1 } else { result > 0 }

  if said.is_stumble {
    @break_streak()
    return 0
  }

  won = worth(said.word) * @multiplier
  @viewers += won
  if said.ends_story() { @multiplier = min(@multiplier + 1, top_multiplier) }
  won
}

pub fn Ratings.break_streak(edit self) { @multiplier = 1 }
