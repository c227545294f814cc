// Ahead of the Newsreader: jump down a runaway teleprompter, and try to make sense.
import site
import widgets/tooltips
import ./cards { PauseCard, TestCard, TitleCard }
import ./copier { BrowserCopier, Copier }
import ./gauges { Gauges, Hint }
import ./keys
import ./prompter
import ./show
import ./speakers { BrowserSpeakers, Speakers }
import ./studio { Studio }
import ./toolbar { Toolbar }
import ./transcript { Transcript }

const config = site.Config { base: "./" }

with Copier = BrowserCopier {}
with Speakers = BrowserSpeakers {}

view Page() {
  <div
    class="page dark"
    on.mount={keys.pause_on_escape()}
    on.keydown={keys.press(event)}
    on.keyup={keys.release(event)}
  >
    <main>
      <header><h1><span>"Ahead of the "</span><b>"Newsreader"</b></h1><Toolbar/></header>
      <Studio/>
      <Gauges/>
      <section class="prompter" aria-label="Prompter">
        <div class.covered={show.phase != :on_air}><prompter.Screen/><Hint/></div>
        match show.phase {
          :standing_by(is_link_damaged) => <TitleCard is_link_damaged={is_link_damaged}/>
          :on_air => {}
          :paused => <PauseCard/>
          :cut_off => <TestCard/>
          :off_air => <Transcript spoken={show.spoken}/>
        }
      </section>
    </main>
    <tooltips.Tooltips/>
  </div>
}
