// Writes the prompter's lines, at random. A link names its script by the seed, so a seed has to
// give the same lines for good. Stet promises that of `below` and `shuffle`, so only those are
// used.
import random { Rng }
import ./grammar { Part, Stage, can_continue }
import ./lexicon { Edition, Word }
import ./line { Line, Platform, columns, least_gap }

// All that settles a script: which words it has, and how they're shuffled.
pub data Seed { edition: Edition, number: Int }

// Going live deals these. An earlier edition is only for the links that name it.
pub fn Seed.latest(number: Int) -> Seed { Seed { edition: lexicon.latest_edition, number } }

const most_words = 5

// One word from each of these three lists suits every stage of a sentence. A part that's listed
// more often is chosen more often.
const for_things: List<Part> = [:noun, :noun, :noun, :noun, :noun, :adjective]
const for_actions: List<Part> = [:verb]
const for_joints: List<Part> = [:ending, :ending, :ending, :ending, :preposition, :conjunction]

// These fill whatever room is left, to give the player a choice.
const extras: List<Part> = [
  :adjective,
  :adjective,
  :adjective,
  :determiner,
  :determiner,
  :proper_name,
  :proper_name,
  :preposition,
  :opener,
  :verb,
]

// Words are dealt from `bag`, so none comes twice until the rest of its kind have been dealt. An
// extra that its line has no room for misses that turn.
pub type Writer { pub readonly edition: Edition, rng: Rng, bag: List<Word> = [] }
  claim every word in @bag { lexicon.words_in(@edition).has(word) }

pub fn Writer.new(seed: Seed) -> Writer {
  Writer { edition: seed.edition, rng: random.new(seed.number) }
}

pub fn Writer.next_line(edit self) -> Line {
  claim @edition == old @edition
  claim every platform in result.platforms { lexicon.words_in(@edition).has(platform.word) }

  var words = List<Word>()
  words.push(@deal(for_things, words))
  words.push(@deal(for_actions, words))
  words.push(@deal(for_joints, words))
  while words.size < most_words {
    extra = @deal(extras, words)
    if words.sum(room_for) + extra.text.size > columns { break }
    words.push(extra)
  }

  @rng.shuffle(edit words)
  Line(spread(words, edit @rng))
}

// A bag that's refilled partway through a line has that line's words in it again. They stay there
// for a later line.
fn Writer.deal(edit self, parts: [Part], on_line: [Word]) -> Word {
  claim parts.has(result.part) and lexicon.words_in(@edition).has(result)
  claim every other in on_line { other.text != result.text }

  part = parts[@rng.below(parts.size)]
  if @find_next(part, on_line) is none {
    var refill = lexicon.words_in(@edition).filter(word => word.part == part)
    @rng.shuffle(edit refill)
    @bag.append(refill)
  }

  @bag.remove(@find_next(part, on_line) else panic("a part has too few words"))
}

fn Writer.find_next(self, part: Part, on_line: [Word]) -> Int? {
  @bag.find_where(word => word.part == part and on_line.all(other => other.text != word.text))
}

// The columns that a word takes, with the gap after it.
fn room_for(word: Word) -> Int { word.text.size + least_gap }

// Sets the words in order, and shares the spare columns out among the gaps and the margins.
fn spread(words: [Word], edit rng: Rng) -> List<Platform> {
  proved require words.sum(room_for) <= columns + least_gap
  claim result.size == words.size and every i, word in words { result[i].word == word }
  claim line.are_spaced(result, columns)

  var platforms = List<Platform>(), column = 0
  var spare = columns + least_gap - words.sum(room_for)
  for i, word in words {
    invariant column >= 0 and spare >= 0 and line.are_spaced(platforms, column - least_gap)
    invariant column + spare + words[i..].sum(room_for) == columns + least_gap

    gaps_left = words.size - i + 1
    indent = rng.below(min(spare, 2 * spare / gaps_left) + 1)
    platforms.push(Platform { word, column: column + indent })
    column += indent + room_for(word)
    spare -= indent
  }

  platforms
}
