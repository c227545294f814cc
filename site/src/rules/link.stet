// A bulletin as part of an address, such as "pig-weds-nasa-again". It has no punctuation, since a
// chat app would leave a last full stop out of the link.
import ./bulletin { Bulletin }
import ./lexicon { Word }

const words_by_slug = Map.of(lexicon.words, word => (slug(word), word))

fn slug(word: Word) -> Text {
  word.text.bytes.filter(byte => byte is 'A'..='Z').utf8_lossy().lower_ascii()
}

pub fn encode(spoken: Bulletin) -> Text { spoken.said.map(said => slug(said.word)).join("-") }

// Only the game's own words are accepted, so a link can't put any others in her mouth.
pub fn decode(text: Str) -> Bulletin? {
  var spoken = Bulletin()
  for piece in text.split('-') { _ = spoken.say(try words_by_slug.get(piece)) }
  spoken
}

// However a link is cut short, what's left can't be taken for a bulletin.
pub proof fn refuses_every_cut(spoken: Bulletin, left: Str) {
  spec whole = encode(spoken)
  claim if left.size < whole.size and left.bytes.is_prefix_of(whole.bytes) { decode(left) is none }
}
