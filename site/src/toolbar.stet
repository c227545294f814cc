// The buttons beside the title, and their shortcuts.
import icons { Icon }
import widgets/shortcuts { Command }
import ./help { Help }
import ./show

type Action = pause | help

const commands: List<Command<Action>> = [
  Command { id: Action.pause, label: "Pause", keys: "p" },
  Command { id: Action.pause, label: "Pause", keys: "escape" },
  Command { id: Action.help, label: "How to play", keys: "?" },
]

var listener = shortcuts.Listener()
var shows_help = false

pub fn press(event: KeyEvent) {
  if not event.repeat and @listener.press(event, commands) is some(chosen) { perform(chosen) }
}

fn perform(chosen: Action) {
  match chosen {
    :pause => if show.phase == :paused { show.go_live() } else { show.pause() }
    :help => {
      show.pause()
      @shows_help = true
    }
  }
}

pub view Toolbar() {
  <div class="row" style.--gap="0.15rem">
    <button
      class="ghost icon"
      aria-label="Pause"
      data-tip="Pause"
      data-tip-keys="P"
      disabled={show.phase != :on_air}
      on.click={perform(:pause)}
    >
      <Icon name={icons.pause}/>
    </button>
    <button
      class="ghost icon"
      aria-label="How to play"
      data-tip="How to play"
      data-tip-keys="?"
      on.click={perform(:help)}
    >
      <Icon name={icons.circle_question_mark}/>
    </button>
  </div>
  if @shows_help { <Help on.close={@shows_help = false}/> }
}
