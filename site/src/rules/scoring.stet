// What each landing wins. ratings.stet does the counting, and the claims here say what it comes to.
import ./bulletin { Bulletin, Said }
import ./grammar { can_continue }
import ./line { Platform }
import ./ratings { Ratings }

pub data Landing { key line_index: Int, platform: Platform, said: Said, viewers_won: Int }

// The streak on reaching a line after these landings. It's 1 after a stumble or a missed line, and
// each story since has raised it, up to 5.
pub spec fn streak_at(landings: [Landing], line_index: Int) -> Int {
  opaque

  claim 1 <= result <= 5

  latest = landings.last() else return 1
  if latest.said.is_stumble or latest.line_index != line_index - 1 { return 1 }
  before = streak_at(landings[..landings.size - 1], latest.line_index)
  if latest.said.word.part == :ending { min(before + 1, 5) } else { before }
}

// A word that fits wins from 100 viewers, for ten letters, to 1,000, for one, times the streak.
pub spec fn are_scored(landings: [Landing]) -> Bool {
  opaque

  every i, landing in landings {
    worth = if landing.said.is_stumble { 0 } else { 1100 - 100 * landing.said.word.text.size }
    landing.viewers_won == worth * streak_at(landings[..i], landing.line_index)
  }
}

// If she said the same on the same lines, the first `count` landings won the same.
pub proof fn words_settle_scores(a: [Landing], b: [Landing], count: Int) {
  require 0 <= count <= a.size == b.size and are_scored(a) and are_scored(b)
  require every i, one in a { one.said == b[i].said and one.line_index == b[i].line_index }
  claim every index: Int { streak_at(a[..count], index) == streak_at(b[..count], index) }
  claim a[..count].sum(one => one.viewers_won) == b[..count].sum(one => one.viewers_won)

  if count > 0 { words_settle_scores(a, b, count - 1) }
}

// A run and the replay of its link both add each of their words here.
pub fn say_and_score(
  line_index: Int,
  platform: Platform,
  edit landings: List<Landing>,
  edit spoken: Bulletin,
  edit audience: Ratings,
) -> Landing {
  proved require are_scored(landings) and audience.multiplier == streak_at(landings, line_index)
  claim are_scored(landings) and audience.multiplier == streak_at(landings, line_index + 1)
  claim audience.viewers == old audience.viewers + result.viewers_won
  claim landings == old landings + [result] and spoken.said == old spoken.said + [result.said]
  claim result.line_index == line_index and result.platform == platform
  claim result.said == Said {
    word: platform.word,
    is_stumble: not can_continue(old spoken.stage, platform.word.part),
  }

  claim result.said.ends_story()
    == (old spoken.stage == :complete and platform.word.part == :ending)

  said = spoken.say(platform.word)
  landing = Landing { line_index, platform, said, viewers_won: audience.hear(said) }
  landings.push(landing)
  landing
}
