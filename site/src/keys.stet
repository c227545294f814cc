// What each key does. None of these is heard in a dialog, which has Escape to close it.
import browser
import widgets/shortcuts { Command }
import ./delivery
import ./help
import ./playing
import ./rules/controls { Key }
import ./show
import ./transcript { Distance }

// A shortcut counts in any phase, and the other keys depend on what's on the prompter.
pub fn press(event: KeyEvent) {
  run_shortcut(event)
  match show.phase {
    // The test card soaks up the last keys of a run, or Space would press the button that has the
    // focus.
    :on_air | :cut_off => move_cursor(event)
    :off_air => scroll_transcript(event)
    :standing_by(_) | :paused => {}
  }
}

pub fn release(event: KeyEvent) {
  if move_for(event.code) is some(:steer(key)) { playing.release(key) }
}

fn is_for_browser(event: KeyEvent) -> Bool { event.ctrl or event.meta or event.alt }

type Shortcut = toggle_pause | resume | toggle_sound | open_help

// These go by their letter. A tooltip that's showing takes Escape before it gets here, which is as
// it should be in a pause, but not during a run. So `pause_on_escape` does the pausing.
const commands: List<Command<Shortcut>> = [
  Command { id: Shortcut.toggle_pause, label: "Pause or resume", keys: "p" },
  Command { id: Shortcut.resume, label: "Resume", keys: "escape" },
  Command { id: Shortcut.toggle_sound, label: "Sound", keys: "m" },
  Command { id: Shortcut.open_help, label: "How to play", keys: "?" },
]

var listener = shortcuts.Listener()

fn run_shortcut(event: KeyEvent) {
  if event.repeat { return }
  shortcut = @listener.press(event, commands) else return
  match shortcut {
    :toggle_pause => if show.phase == :paused { show.resume(:key) } else { show.pause() }
    :resume => show.resume(:key)
    :toggle_sound => delivery.toggle_sound()
    :open_help => help.open()
  }
}

// This hears Escape ahead of any tooltip, and whatever else is held.
pub fn pause_on_escape() {
  window.on_keydown(event => {
    if event.key != "Escape" or event.repeat or show.phase != :on_air { return }
    event.prevent_default()
    show.pause()

    // Otherwise the same press would go on to `commands`, and resume.
    event.stop_propagation()
  }, capture: true)
}

type Move = steer(Key) | jump

// These go by the physical key, so A, S and D are in the same places on any layout.
table move_for(code: Str) -> Move? {
  "ArrowLeft"                      => :steer(:left)
  "KeyA"                           => :steer(:a)
  "ArrowRight"                     => :steer(:right)
  "KeyD"                           => :steer(:d)
  "ArrowDown" or "KeyS" or "Space" => :jump
  _                                => none
}

fn move_cursor(event: KeyEvent) {
  if is_for_browser(event) { return }
  move = move_for(event.code) else return
  event.prevent_default()
  match move {
    :steer(key) => playing.hold(key)
    :jump => if not event.repeat { playing.jump() }
  }
}

// The browser would scroll a transcript by these only while its stories had the focus.
table scroll_for(key: Str) -> Distance? {
  "ArrowDown" => :lines(1)
  "ArrowUp"   => :lines(-1)
  "PageDown"  => :pages(1)
  "PageUp"    => :pages(-1)
  "End"       => :to_end
  "Home"      => :to_top
  _           => none
}

fn scroll_transcript(event: KeyEvent) {
  if is_for_browser(event) or event.shift { return }
  distance = scroll_for(event.key) else return

  // A key that the transcript has no room for is left to scroll the page.
  if transcript.scroll(distance) { event.prevent_default() }
}
