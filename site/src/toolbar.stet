// The buttons beside the title, and their shortcuts.
import icons { Icon }
import widgets/shortcuts { Command }
import ./delivery
import ./help { Help }
import ./show

type Action = pause | sound | help

const commands: List<Command<Action>> = [
  Command { id: Action.pause, label: "Pause", keys: "p" },
  Command { id: Action.pause, label: "Pause", keys: "escape" },
  Command { id: Action.sound, label: "Sound", keys: "m" },
  Command { id: Action.help, label: "How to play", keys: "?" },
]

var listener = shortcuts.Listener()
var shows_help = false

pub fn press(event: KeyEvent) {
  if not event.repeat and @listener.press(event, commands) is some(chosen) { perform(chosen) }
}

fn perform(chosen: Action) {
  match chosen {
    :pause => if show.phase == :paused { show.resume(:key) } else { show.pause() }
    :sound => delivery.toggle_sound()
    :help => {
      show.pause()
      @shows_help = true
    }
  }
}

// A dialog gives the focus back to whatever had it before, which was before the pause too.
fn close_help() {
  @shows_help = false
  if show.phase == :paused { Window.focus("back-on-air") }
}

// The second half of a double click on "Got it" would take that focus away again.
pub fn keep_focus(press: PointerEvent) {
  if press.click_count > 1 and show.phase == :paused and not @shows_help { press.prevent_default() }
}

pub view Toolbar() {
  <div class="tools">
    <Tool label="Pause" keys="P" disabled={show.phase != :on_air} on.click={perform(:pause)}>
      <Icon name={icons.pause}/>
    </Tool>
    <Tool
      label={if delivery.has_sound { "Turn sound off" } else { "Turn sound on" }}
      keys="M"
      on.click={perform(:sound)}
    >
      <Icon name={if delivery.has_sound { icons.volume_2 } else { icons.volume_x }}/>
    </Tool>
    <Tool label="How to play" keys="?" on.click={perform(:help)}>
      <Icon name={icons.circle_question_mark}/>
    </Tool>
  </div>
  if @shows_help { <Help on.close={close_help()}/> }
}

view Tool(label: Str, keys: Str, children: view(), ...button) {
  <button class="ghost icon" aria-label={label} data-tip={label} data-tip-keys={keys} ...>
    children()
  </button>
}
