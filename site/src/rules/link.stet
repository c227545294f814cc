// A bulletin as part of an address, such as "19-pig-weds-nasa-again". The number is the size of
// what follows its hyphen, and comes first so that it's still there if the link is cut short. The
// words have no punctuation, since a chat app would leave a last full stop out of the link.
import ./bulletin { Bulletin }
import ./lexicon { Word }

const known_words = lexicon.words + lexicon.withdrawn
const words_by_slug = Map.of(known_words, word => (slug(word), word))

fn slug(word: Word) -> Text {
  word.text.bytes.filter(byte => byte is 'A'..='Z').utf8_lossy().lower_ascii()
}

pub fn encode(spoken: Bulletin) -> Text {
  slugs = spoken.said.map(said => slug(said.word)).join("-")
  "{slugs.size}-{slugs}"
}

pub fn decode(text: Str) -> Bulletin? {
  // Older links have no size, and begin with their first word.
  first = try text.bytes.first()
  if not first.is_digit() { return read_slugs(text) }

  (size, some(slugs)) = text.cut('-') else return none
  if size.to_int() != slugs.size { return none }
  read_slugs(slugs)
}

// Only the game's own words are accepted, so a link can't put any others in her mouth.
fn read_slugs(slugs: Str) -> Bulletin? {
  var spoken = Bulletin()
  for piece in slugs.split('-') { _ = spoken.say(try words_by_slug.get(piece)) }
  spoken
}

// However a link is cut short, what's left can't be taken for a bulletin.
pub proof fn refuses_every_cut(spoken: Bulletin, left: Str) {
  spec whole = encode(spoken)
  claim if left.size < whole.size and left.bytes.is_prefix_of(whole.bytes) { decode(left) is none }
}
