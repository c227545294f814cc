// Ahead of the Newsreader: jump down a runaway teleprompter, and try to make sense.
import ./gauges
import ./keys
import ./prompter
import ./show

view Page() {
  <main class="dark" on.keydown={keys.press(event)} on.keyup={keys.release(event)}>
    <header><h1>"Ahead of the Newsreader"</h1></header>
    <gauges.Gauges/>
    <section class="prompter" aria-label="Prompter">
      <prompter.Screen/>
      <gauges.Hint/>
      if show.phase != :on_air {
        <div class="cover">
          <button class="primary" autofocus on.click={show.go_live()}>"Go live"</button>
        </div>
      }
    </section>
  </main>
}
