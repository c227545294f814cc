// The sheet that ends a run, with all that she said.
import browser
import icons { Icon }
import ./address
import ./captions { Words }
import ./copying { Confirmation, Refusal, copy_desk }
import ./more_below { MoreBelow }
import ./playback
import ./playing
import ./record
import ./rules/bulletin { Bulletin }
import ./rules/recording { Recording }
import ./rules/rivalry
import ./show { Press }

// The sheet takes the focus, and not a button, so that one last jump can't throw it away unread.
pub view Transcript(spoken: Bulletin) {
  <article class="sheet light" tabindex="-1" autofocus aria-label="Transcript">
    <header>
      <h2>"Tonight’s bulletin"</h2>
      <p class="tally">{tally(spoken)}</p>
      <Record/>
      if show.programme is :challenge(rival) { <Verdict rival={rival}/> }
    </header>
    <div id="stories" class="stories" tabindex="0" role="group" aria-label="What she said">
      <Stories spoken={spoken}/>
      if spoken.said.is_empty() {
        <em>"Dead air. Jump down to a word, and she’ll have something to say."</em>
      }
      if show.programme is :challenge(rival) { <RivalsBulletin rival={rival}/> }
      <MoreBelow/>
    </div>
    <Buttons spoken={spoken}/>
  </article>
}

pub type Distance = lines(Int) | pages(Int) | to_end | to_top

// Returns whether the stories had any room to move. The steps are those of Chromium's own keys: a
// line is 40 pixels, and a page keeps an eighth in view, so that the reader keeps their place.
pub fn scroll(distance: Distance) -> Bool {
  stories = document.get_element_by_id("stories") else return false
  (line, page) = (40, stories.client_height * 7 / 8)
  pixels = match distance {
    :lines(count) => count * line
    :pages(count) => count * page
    :to_end => stories.scroll_height
    :to_top => -stories.scroll_height
  }

  before = stories.scroll_top
  stories.scroll_by(0, pixels)
  stories.scroll_top != before
}

view Stories(spoken: Bulletin) {
  for i, story in spoken.stories() key i { <p><Words story={story}/></p> }
}

view Verdict(rival: Recording) {
  live outcome = rivalry.outcome(playing.run, rival)

  <p class="verdict" class.won={@outcome is :won(_)} class.lost={@outcome is :lost(_)}>
    match @outcome {
      :won(margin) => "You won by {margin.with_commas()} viewers"
      :lost(margin) => "You lost by {margin.with_commas()} viewers"
      :dead_heat => "A dead heat"
    }
  </p>
}

view RivalsBulletin(rival: Recording) {
  <section class="theirs">
    <h3>"Your rival’s bulletin " <small>"{rival.viewers.with_commas()} viewers"</small></h3>
    <Stories spoken={rival.bulletin}/>
  </section>
}

view Buttons(spoken: Bulletin) {
  live desk = copy_desk()

  is_silent = spoken.said.is_empty()

  <footer>
    <PlayOrStop spoken={spoken} disabled={is_silent}/>
    <button
      disabled={is_silent}
      on.click={@desk.copy_text(spoken.transcript(), "Transcript copied")}
    >
      <Icon name={icons.clipboard}/>"Copy text"
    </button>
    <button disabled={is_silent} on.click={@desk.copy_text(link_to_share(), "Link copied")}>
      <Icon name={icons.link}/>"Copy link"
    </button>
    <NextRun/>
    <Confirmation desk={@desk}/>
  </footer>
  <Refusal desk={@desk}/>
}

fn link_to_share() -> Text { address.to_share(show.link_to_bulletin()) }

view PlayOrStop(spoken: Bulletin, ...button) {
  <button
    on.click={if playback.start.running { playback.stop() } else { playback.start(spoken) }}
    ...
  >
    if playback.start.running {
      <Icon name={icons.square}/>"Stop"
    } else {
      <Icon name={icons.play}/>"Play it back"
    }
  </button>
}

// A challenge is the main button, where there's one to take.
view NextRun() {
  <div class="next-run">
    match show.programme {
      :solo => <FreshRun label="Go live again" class="primary"/>
      :challenge(rival) => {
        <Challenge label="Try again" rival={rival}/>
        <FreshRun label="Go live again"/>
      }
      :invitation(rival) => {
        <Challenge label="Beat {rival.viewers.with_commas()} viewers" rival={rival}/>
        <FreshRun label="Make your own"/>
      }
      :words_only(_) => <FreshRun label="Make your own" class="primary"/>
    }
  </div>
}

view Challenge(label: Str, rival: Recording) {
  <button class="primary" on.click={show.start_challenge(rival, Press.of(event))}>{label}</button>
}

view FreshRun(label: Str, ...button) {
  <button on.click={show.start_fresh_run(Press.of(event))} ...>{label}</button>
}

view Record() {
  if record.audience == 0 { return }
  <p class="record" class.broken={record.is_new}>
    if record.is_new { "New record " } else { "Your record " }
    <b>"{record.audience.with_commas()} viewers"</b>
  </p>
}

fn tally(spoken: Bulletin) -> Text {
  words = spoken.said.size.with_noun("word", "words")
  stories = spoken.finished_stories().with_noun("story", "stories")
  stumbles = spoken.stumbles().with_noun("stumble", "stumbles")
  "{words} · {stories} · {stumbles}"
}
