// The sheet that ends a run, with all that she said.
import icons { Icon }
import widgets/toasts
import ./captions { Words }
import ./rules/bulletin { Bulletin }
import ./show

action copy_text(text: Text, notice: Text) {
  queue if running

  if await Clipboard.write(text) {
    toasts.show(notice, kind: :success, duration: 2s)
  } else {
    toasts.show(
      "This browser wouldn’t copy it. Select the words and copy them by hand.",
      kind: :error,
    )
  }
}

// The sheet takes the focus, and not a button, so that one last jump can't throw it away unread.
pub view Transcript(spoken: Bulletin) {
  <article class="sheet light" tabindex="-1" autofocus aria-label="Transcript">
    <header>
      <h2>"Tonight’s bulletin"</h2>
      <p class="tally">{tally(spoken)}</p>
      <Record/>
    </header>
    <div class="stories" tabindex="0" role="group" aria-label="What she said">
      for i, story in spoken.stories() key i { <p><Words story={story}/></p> }
      if spoken.said.is_empty() {
        <em>"Dead air. Jump down to a word, and she’ll have something to say."</em>
      }
    </div>
    <footer>
      <button class="primary" on.click={show.go_live()}>"Go live again"</button>
      <button
        disabled={spoken.said.is_empty()}
        on.click={copy_text(spoken.transcript(), "Transcript copied")}
      >
        <Icon name={icons.clipboard}/>"Copy text"
      </button>
    </footer>
  </article>
}

view Record() {
  if show.best_audience == 0 { return }
  <p class="record" class.broken={show.is_record}>
    if show.is_record { "New record " } else { "Your record " }
    <b>"{show.best_audience.with_commas()} viewers"</b>
  </p>
}

fn tally(spoken: Bulletin) -> Text {
  words = spoken.said.size.with_noun("word", "words")
  stories = spoken.finished_stories().with_noun("story", "stories")
  stumbles = spoken.stumbles().with_noun("stumble", "stumbles")
  "{words} · {stories} · {stumbles}"
}
