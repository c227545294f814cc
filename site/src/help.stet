// How to play.
import widgets/dialog { Dialog }
import widgets/shortcuts { KeyCaps }
import ./more_below { MoreBelow }
import ./rules/ratings { top_multiplier }
import ./show

pub var is_open = false

pub fn open() {
  show.pause()
  @is_open = true
}

fn close() { @is_open = false }

pub view Help() {
  <Dialog aria-labelledby="help-title" on.close={close()}>
    <div class="help">
      <h2 id="help-title" tabindex="-1" autofocus>"How to play"</h2>
      <p>
        "Keep off the top of the prompter. Each line has at least one word that fits, and a word that doesn’t makes her stumble and the scroll speed up. The sentence then carries on from where it was."
      </p>

      <h3>"The grammar"</h3>
      <dl>
        <dt>"Who, does what, to whom, and a word that ends the sentence"</dt>
        <dd>"DUCK SUES BELGIUM AGAIN."</dd>
        <dt>"Open it and describe things, if you like"</dt>
        <dd>"SADLY, MY DAMP VICAR WEDS A SMUG LOBSTER TODAY."</dd>
        <dt>"Say where, or join two stories"</dt>
        <dd>"PIG ON SATURN BUYS WALES BUT NASA BLAMES GARY ANYWAY."</dd>
      </dl>

      <h3>"Moving"</h3>
      <p>"Click or tap where you want to land. You can mark several lines ahead."</p>
      <p>
        "Or hold " <KeyCaps keys="left"/> " " <KeyCaps keys="right"/>
        " to run and glide, and let go to drop. " <KeyCaps keys="down"/>
        " or Space jumps straight down. A, S and D work too."
      </p>

      <h3>"Viewers"</h3>
      <p>
        "Shorter words win more. Each finished story holds the scroll for a breath and raises your streak, up to ×{top_multiplier}. A stumble or a missed line ends the streak."
      </p>

      <h3>"Challenges"</h3>
      <p>
        "Your run’s link challenges a friend to beat its audience on the same script. In a challenge, a blue diamond marks each word that your rival landed on, and a cross marks a stumble."
      </p>
      <p>
        "Your lead is your viewers, less those that your rival had won on the lines that you’ve reached. The larger final audience wins. Then try again, or copy your link to challenge them back."
      </p>
      <button class="primary" on.click={close()}>"Got it"</button>
    </div>
    <MoreBelow/>
  </Dialog>
}
