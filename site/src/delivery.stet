// What the newsreader is saying at this moment, and whether it can be heard.
import storage
import ./rules/bulletin { Said }
import ./speakers { Jingle, Speakers }

pub var saying: Said? = none

live sound = storage.slot("sound", true)
pub live has_sound = @sound.value

pub fn toggle_sound() {
  @sound.set(not @has_sound)
  Speakers.hush()
}

pub action read_out(said: Said) {
  restart if running

  // A voice spells out a word that's in capitals.
  text = said.word.text.lower_ascii()
  if @has_sound {
    Speakers.say(if said.is_stumble { "er, {text}" } else { text }, said.is_stumble)
  }

  if said.is_stumble { play(:stumble) }
  if said.ends_story() { play(:story) }

  @saying = said
  await sleep(1100ms)
  @saying = none
}

pub fn fall_silent() {
  @saying = none
  Speakers.hush()
}

pub fn open_programme() {
  fall_silent()
  play(:opening)

  // Safari lets a page speak only once it has done so during a click or a key press.
  Speakers.say("", false)
}

pub fn play(jingle: Jingle) {
  if @has_sound { Speakers.play(jingle) }
}
