// Ahead of the Newsreader: jump down a runaway teleprompter, and try to make sense.
import ./gauges { Gauges, Hint }
import ./keys
import ./prompter
import ./show
import ./studio { Studio }

view Page() {
  <div class="page dark" on.keydown={keys.press(event)} on.keyup={keys.release(event)}>
    <main>
      <header><h1><span>"Ahead of the "</span><b>"Newsreader"</b></h1></header>
      <Studio/>
      <Gauges/>
      <section class="prompter" aria-label="Prompter">
        <prompter.Screen/>
        <Hint/>
        if show.phase != :on_air {
          <div class="cover">
            <button class="primary" autofocus on.click={show.go_live()}>"Go live"</button>
          </div>
        }
      </section>
    </main>
  </div>
}
