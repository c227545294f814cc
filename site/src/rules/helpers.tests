import ./bulletin { Bulletin }
import ./lexicon { Word }

pub fn word_for(text: Str) -> Word { lexicon.look_up(text) else panic("that isn't a word") }

pub fn bulletin_of(script: Str) -> Bulletin {
  var spoken = Bulletin()
  for text in script.words() { _ = spoken.say(word_for(text)) }
  spoken
}
