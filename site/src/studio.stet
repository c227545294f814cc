// The broadcast, as the viewers at home see it.
import notices { Notices }
import ./captions { Headline, Inset, Ticker }
import ./delivery
import ./newsreader { Mood, Newsreader }
import ./playback
import ./playing
import ./show

// She gets nervous as the cursor comes this close to the top of the prompter, in pixels.
const worrying_depth = 190
const panicking_depth = 100

live mood = current_mood()

fn current_mood() -> Mood {
  if delivery.saying is some(said) {
    if said.is_stumble { return :stumbling }
    if said.ends_story() { return :pleased }
  }

  match show.phase {
    :cut_off | :off_air if playback.so_far is none => :mortified
    :on_air if playing.run.depth() < panicking_depth => :panicked
    :on_air if playing.run.depth() < worrying_depth => :worried
    else => :calm
  }
}

pub view Studio() {
  <section class="studio" aria-label="Studio">
    <svg
      viewBox="0 0 600 340"
      preserveAspectRatio="xMidYMax meet"
      role="img"
      aria-label="The newsreader is {@mood.name}"
    >
      <Backdrop/>
      <g transform="translate(165 158)">
        <Newsreader
          mood={@mood}
          is_talking={delivery.saying is not none}
          stumbles={show.aired.stumbles()}
        />
      </g>
      <Inset aired={show.aired}/>
      <SpeechBubble/>
    </svg>
    <Headline aired={show.aired}/>
    <Ticker aired={show.aired}/>
    <p class="lamp" class.lit={show.phase == :on_air}>
      if playback.so_far is none { {lamp_text(show.phase)} } else { "REPLAY" }
    </p>
    // Stet's own notices, such as that a save failed, would otherwise lie over the prompter.
    <div class="notices"><Notices/><Notices status/></div>
  </section>
}

table lamp_text(phase: show.Phase) -> Str {
  :standing_by(_) or :paused => "STAND BY"
  :on_air                    => "LIVE"
  :cut_off or :off_air       => "OFF AIR"
}

// The skyline runs far past the viewBox, to fill a studio of any shape.
view Backdrop() {
  for i in 0..44 {
    x = i * 46 - 700
    top = 160 + i * i * 37 % 110
    <rect class="tower" x={x} y={top} width="42" height="200"/>
    <path
      class="windows"
      d="M{x + 12} {top + 12}V340M{x + 30} {top + 26}V340"
      stroke-dasharray="5 9 5 {9 + i % 3 * 14}"
    />
  }
}

view SpeechBubble() {
  said = delivery.saying else return

  <g class="bubble" class.stumble={said.is_stumble}>
    <path d="M316 252h248q12 0 12 12v42q0 12 -12 12h-262q-12 0 -12 -12v-36l-48 -52z"/>
    <text x="433" y="296">
      if said.is_stumble { "ER… {said.word.text}" } else { {said.word.text} }
    </text>
  </g>
}
