// The buttons beside the title.
import icons { Icon }
import ./delivery
import ./help { Help }
import ./show

pub view Toolbar() {
  <div class="tools">
    <Tool label="Pause" keys="P" disabled={show.phase != :on_air} on.click={show.pause()}>
      <Icon name={icons.pause}/>
    </Tool>
    <Tool
      label={if delivery.has_sound { "Turn sound off" } else { "Turn sound on" }}
      keys="M"
      on.click={delivery.toggle_sound()}
    >
      <Icon name={if delivery.has_sound { icons.volume_2 } else { icons.volume_x }}/>
    </Tool>
    <Tool label="How to play" keys="?" on.click={help.open()}>
      <Icon name={icons.circle_question_mark}/>
    </Tool>
  </div>
  if help.is_open { <Help/> }
}

view Tool(label: Str, keys: Str, children: view(), ...button) {
  <button class="ghost icon" aria-label={label} data-tip={label} data-tip-keys={keys} ...>
    children()
  </button>
}
