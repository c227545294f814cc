// What the keyboard does.
import browser
import ./playing
import ./rules/controls { Key }
import ./show
import ./toolbar
import ./transcript

// These go by the physical key, so A, S and D are in the same places on any layout.
table steering_key(code: Str) -> Key? {
  "ArrowLeft"  => :left
  "KeyA"       => :a
  "ArrowRight" => :right
  "KeyD"       => :d
  _            => none
}

// A tooltip keeps Escape from the page's own handlers, so a run listens for it on the window.
pub fn listen_for_escape() {
  window.on_keydown(event => pause_on_escape(event), capture: true)
}

fn pause_on_escape(event: KeyboardEvent) {
  if event.key != "Escape" or event.repeat or show.phase != :on_air { return }
  event.prevent_default()
  show.pause()

  // Otherwise the toolbar would hear the same press, and resume.
  event.stop_propagation()
}

pub fn press(event: KeyEvent) {
  toolbar.press(event)
  if event.ctrl or event.meta or event.alt { return }
  if show.phase == :off_air and not event.shift { transcript.scroll(event) }

  // The test card soaks up the last keys of a run, or Space would press the button that has the
  // focus.
  if show.phase is not :on_air | :cut_off { return }
  if steering_key(event.code) is some(key) {
    event.prevent_default()
    playing.hold(key)
  } else if event.code is "ArrowDown" | "KeyS" | "Space" {
    event.prevent_default()
    if not event.repeat { playing.jump() }
  }
}

pub fn release(event: KeyEvent) {
  if steering_key(event.code) is some(key) { playing.release(key) }
}
