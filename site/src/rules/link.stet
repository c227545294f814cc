// A run as part of an address, such as "28-330359800v2-your-cow1juggles". That's a size, the seed
// of the script with its edition, and the words. A number before a word counts the lines that were
// missed on the way to it, and takes the place of a hyphen between two words, to keep the link
// short. There's no audience, since that's worked out. Older links have no seed, and the oldest
// have no size either.
//
// The size is that of what follows its hyphen, and comes first so that it's still there if the link
// is cut short. The words have no punctuation, since a chat app would leave a last full stop out of
// the link.
import ./bulletin { Bulletin }
import ./lexicon { Edition, Word }
import ./recording { Pick, Recording, most_lines }
import ./writer { Seed }

pub type Link = words(Bulletin) | challenge(Recording)

const digits = ascii_set_where(byte => byte is '0'..='9')
const letters = ascii_set_where(byte => byte is 'a'..='z')

const words_by_slug = Map.of(lexicon.words, word => (slug(word), word))

fn slug(word: Word) -> Text {
  word.text.bytes.filter(byte => byte is 'A'..='Z').utf8_lossy().lower_ascii()
}

pub fn encode(link: Link) -> Text { with_size(contents_of(link)) }

fn contents_of(link: Link) -> Text {
  match link {
    :words(spoken) => spoken.said.map(said => slug(said.word)).join("-")
    :challenge(recorded) => "{write_seed(recorded.seed)}-{write_picks(recorded.picks())}"
  }
}

// This follows a seed's number. The first edition's links were sent before there was any other.
table mark_of(edition: Edition) -> Str {
  :first  => ""
  :second => "v2"
}

fn write_seed(seed: Seed) -> Text { "{seed.number}{mark_of(seed.edition)}" }

fn read_seed(text: Str) -> Seed? {
  end = text.bytes.skip(0, digits)
  edition = try Edition.all.first_where(each => mark_of(each) == text[end..])
  Seed { edition, number: try text[..end].to_int() }
}

fn with_size(rest: Str) -> Text { "{rest.size}-{rest}" }

fn without_size(text: Str) -> Str? {
  (size, some(rest)) = text.cut('-') else return none
  if size.to_int() == rest.size { rest } else { none }
}

fn write_picks(picks: [Pick]) -> Text {
  var text = "", next_index = 0
  for i, pick in picks {
    missed = pick.line_index - next_index
    if missed > 0 { text.add("{missed}") } else if i > 0 { text.add("-") }
    text.add(slug(pick.word))
    next_index = pick.line_index + 1
  }

  text
}

pub fn decode(text: Str) -> Link? {
  if text.is_empty() { return none }
  if not starts_with_digit(text) { return :words(try read_slugs(text)) }

  rest = try without_size(text)
  if not starts_with_digit(rest) { return :words(try read_slugs(rest)) }

  (seed, some(picks)) = rest.cut('-') else return none
  :challenge(try recording.replay(try read_seed(seed), try read_picks(picks)))
}

fn starts_with_digit(text: Str) -> Bool { text.bytes.first() is some('0'..='9') }

// Only the game's own words are accepted, so a link can't put any others in her mouth.
fn read_slugs(slugs: Str) -> Bulletin? {
  var spoken = Bulletin()
  for piece in slugs.split('-') { _ = spoken.say(try words_by_slug.get(piece)) }
  spoken
}

// There's always at least one.
fn read_picks(text: Str) -> List<Pick>? {
  var picks = List<Pick>(), next_index = 0
  for piece in text.split('-') {
    var from = 0
    loop {
      middle = piece.bytes.skip(from, digits)
      end = piece.bytes.skip(middle, letters)
      missed = if from == middle { 0 } else { try piece[from..middle].to_int() }
      if missed >= most_lines - next_index { return none }

      line_index = next_index + missed
      picks.push(Pick { line_index, word: try words_by_slug.get(piece[middle..end]) })
      next_index = line_index + 1
      from = end
      if from == piece.size { break }
    }
  }

  picks
}

// However a link is cut short, what's left can't be taken for a bulletin or a challenge.
pub proof fn refuses_every_cut(link: Link, left: Str) {
  spec whole = encode(link)
  claim if left.size < whole.size and left.bytes.is_prefix_of(whole.bytes) { decode(left) is none }

  misses_its_size(contents_of(link), left)
}

proof fn misses_its_size(rest: Str, left: Str) {
  spec whole = with_size(rest)
  claim if 0 < left.size < whole.size and left.bytes.is_prefix_of(whole.bytes) {
    starts_with_digit(left) and without_size(left) is none
  }
}

// A seed's text can't be taken for another number's, or another edition's.
pub proof fn seed_reads_back(seed: Seed) {
  require seed.number >= 0
  claim read_seed(write_seed(seed)) == some(seed)
}
