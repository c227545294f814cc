// The cards that cover the prompter before a run, in a pause, and as it ends.
import browser
import widgets/shortcuts { KeyCaps }
import ./help
import ./show { Press }

pub view TitleCard(is_link_damaged: Bool) {
  <div class="cover">
    <Demonstration/>
    <p class="pitch">
      "You’re the cursor. Jump down the words to stay on screen. "
      <strong>"She reads out every word you land on,"</strong>
      " so make a sentence, or she’ll stumble and the scroll will speed up."
    </p>
    if is_link_damaged {
      <p id="damage" class="damage" role="alert">
        "That link’s bulletin is damaged, so she can’t read it."
      </p>
    }
    // A screen reader may miss an alert that comes as the page loads, so the button has it too.
    <button
      class="primary"
      autofocus
      aria-describedby={if is_link_damaged { some("damage") } else { none }}
      on.click={show.go_live(Press.of(event))}
    >
      "Go live"
    </button>
    <p class="controls">
      "Click or tap a word to jump to it."
      <span class="keys">
        "Or hold "
        <KeyCaps keys="left"/> " "
        <KeyCaps keys="right"/>
        " to run and glide, and let go to drop. "
        <KeyCaps keys="down"/> " jumps straight down."
      </span>
    </p>
  </div>
}

const demonstration: [(Str, Int)] = [
  ("THE", 80), ("TELEPROMPTER", 150), ("HAS", 470), ("BOLTED.", 270),
]

// The hopping cursor's route is in cards.css, and follows these words.
view Demonstration() {
  <svg viewBox="0 0 640 310" role="img" aria-label="The teleprompter has bolted.">
    for i, (text, x) in demonstration key i {
      <g class="step" transform="translate({x} {64 + i * 64})">
        <rect width={text.size * 24} height="46"/>
        <rect class="light-up" width={text.size * 24} height="46" style.animation-delay="{i}s"/>
        <text y="37" textLength={text.size * 24} lengthAdjust="spacingAndGlyphs">{text}</text>
      </g>
    }
    <g class="hopper"><rect x="-8" y="-34" width="16" height="34"/><path d="M-3 -26v5M3 -26v5"/></g>
  </svg>
}

// Its button has the focus whenever the help isn't over it, so that Enter or Space resumes the run.
pub view PauseCard() {
  <div class="cover" on.mount={keep_focus_through_double_clicks()}>
    <h2>"We’ll be right back"</h2>
    <button class="primary" autofocus={not help.is_open} on.click={show.resume(Press.of(event))}>
      "Back on air"
    </button>
  </div>
}

// The second half of a double click on the help's "Got it" falls on whatever was behind that, and
// would take the focus.
fn keep_focus_through_double_clicks() {
  window.on_mousedown(press => if press.detail > 1 and not help.is_open { press.prevent_default() })
}

pub view TestCard() {
  <div class="cover bars"><p>"We are experiencing technical difficulties"</p></div>
}
