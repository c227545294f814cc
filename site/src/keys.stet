// What the keyboard does.
import ./rules/controls { Side }
import ./show
import ./toolbar

// These go by the physical key, so A, S and D are in the same places on any layout.
table side_of(code: Str) -> Side? {
  "ArrowLeft" or "KeyA"  => :left
  "ArrowRight" or "KeyD" => :right
  _                      => none
}

pub fn press(event: KeyEvent) {
  toolbar.press(event)

  // The test card soaks up the last keys of a run, or Space would press the button that has the
  // focus.
  if show.phase is not :on_air | :cut_off or event.ctrl or event.meta or event.alt { return }
  if side_of(event.code) is some(side) {
    event.prevent_default()
    show.hold(side)
  } else if event.code is "ArrowDown" | "KeyS" | "Space" {
    event.prevent_default()
    if not event.repeat { show.jump() }
  }
}

pub fn release(event: KeyEvent) {
  if side_of(event.code) is some(side) { show.release(side) }
}
