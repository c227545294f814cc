// Her voice and the station's jingles. They're behind a port, so that a test can listen.
import browser

pub type Jingle = opening | stumble | story | test_tone

pub port Speakers {
  say(text: Str, is_flustered: Bool)
  play(jingle: Jingle)
  hush()
}

pub data BrowserSpeakers {}

pub BrowserSpeakers is Speakers {
  fn say(self, text: Str, is_flustered: Bool) { speak(text, is_flustered) }

  fn play(self, jingle: Jingle) { play_notes(notes_of(jingle)) }

  fn hush(self) {
    if can_speak() { window.speech_synthesis.cancel() }
    stop_notes()
  }
}

// A browser doesn't say which of its voices are women's, so these are the usual ones' names.
const womens_voices = ["Serena", "Kate", "Hazel", "Susan", "Samantha", "Karen", "Zira", "Female"]

fn can_speak() -> Bool { window.supports("speechSynthesis") }

fn speak(text: Str, is_flustered: Bool) {
  if not can_speak() { return }
  synthesis = window.speech_synthesis
  utterance = SpeechSynthesisUtterance(text)
  utterance.lang = "en-GB"
  utterance.voice = best_voice(synthesis.get_voices())
  utterance.pitch = if is_flustered { 1.5 } else { 1.05 }

  // If she has fallen behind the cursor, she gabbles to catch up, and skips nothing.
  utterance.rate = if synthesis.pending { 2.0 } else if synthesis.speaking { 1.5 } else { 1.1 }
  synthesis.speak(utterance)
}

// A voice on the device comes first, since one that's fetched is late for each landing.
fn best_voice(voices: [SpeechSynthesisVoice]) -> SpeechSynthesisVoice? {
  english = voices.filter(voice => voice.lang.starts_with("en"))
  english.max_by(
    voice => (voice.local_service, womens_voices.any(name => voice.name.contains(name)))
  )
}

// `start` and `length` are in seconds.
data Note { hertz: F64, start: F64 = 0.0, length: F64 = 0.14 }

fn notes_of(jingle: Jingle) -> List<Note> {
  match jingle {
    :opening => [
      Note { hertz: 587.0 },
      Note { hertz: 587.0, start: 0.15 },
      Note { hertz: 587.0, start: 0.3 },
      Note { hertz: 880.0, start: 0.45, length: 0.9 },
      Note { hertz: 147.0, start: 0.45, length: 1.4 },
    ]
    :stumble => [Note { hertz: 185.0 }, Note { hertz: 131.0, start: 0.1, length: 0.35 }]
    :story => [Note { hertz: 880.0, start: 0.3 }, Note { hertz: 1175.0, start: 0.4, length: 0.5 }]
    :test_tone => [Note { hertz: 1000.0, length: 1.4 }]
  }
}

// A browser allows sound only after a click or a key press, so this is made for the first jingle.
var audio: AudioContext? = none

// Every note goes out through this, so that unplugging it stops those that are still to come.
var outlet: GainNode? = none

fn outlet_of(context: AudioContext) -> GainNode {
  if @outlet is some(plugged_in) { return plugged_in }
  fresh = GainNode(context)
  fresh.connect(context.destination)
  @outlet = fresh
  fresh
}

fn stop_notes() {
  if @outlet.take() is some(plugged_in) { plugged_in.disconnect() }
}

fn play_notes(notes: [Note]) {
  if @audio is none and window.supports("AudioContext") { @audio = AudioContext() }
  context = @audio else return
  for note in notes {
    start = context.current_time + note.start
    tone = OscillatorNode(context, frequency: note.hertz, type: :triangle)
    volume = GainNode(context)
    volume.gain.set_value_at_time(0.14, start)
    volume.gain.exponential_ramp_to_value_at_time(0.001, start + note.length)
    tone.connect(volume)
    volume.connect(outlet_of(context))
    tone.start(start)
    tone.stop(start + note.length)
  }
}
