// The way to copy in a browser that refuses the clipboard.
import browser
import widgets/dialog { Dialog }

// The text is selected from the start, so that it can be copied with no mouse.
pub view CopyByHand(text: Str, on.close) {
  <Dialog class="dark" aria-labelledby="by-hand-title" on.close={on.close()}>
    <div class="by-hand">
      <h2 id="by-hand-title">"Copy it by hand"</h2>
      <label>
        "This browser wouldn’t copy it, so here it is."
        <textarea readonly autofocus rows="4" value={text} on.mount={element.select()}></textarea>
      </label>
      <button class="primary" on.click={on.close()}>"Done"</button>
    </div>
  </Dialog>
}
