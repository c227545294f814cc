// What the page is showing, and each way in which that changes.
import ./address
import ./delivery
import ./playback
import ./playing
import ./record
import ./rules/bulletin { Bulletin }
import ./rules/link { Link }
import ./rules/recording { Recording }
import ./rules/writer { Seed }

// What's on the prompter: the title card, the run, the pause card, the test card or the transcript.
pub type Phase = standing_by(is_link_damaged: Bool) | on_air | paused | cut_off | off_air

// Whose bulletin it is. A link may be a friend's, or the player's own from before a reload.
pub type Programme =
  // The player's run, with nobody to beat.
  | solo
  // The player's run against a rival's, from its start until they leave its result.
  | challenge(rival: Recording)
  // A link to a run, whose challenge hasn't been taken yet.
  | invitation(rival: Recording)
  // An older link, which has no challenge.
  | words_only(Bulletin)

pub var phase = Phase.standing_by(false)
pub var programme = Programme.solo

pub live spoken = match @programme {
  :solo | :challenge(_) => playing.run.bulletin
  :invitation(rival) => rival.bulletin
  :words_only(words) => words
}

// As much of the bulletin as the studio is showing.
pub live aired = playback.so_far else @spoken

pub fn link_to_bulletin() -> Link {
  match @programme {
    :solo | :challenge(_) => :challenge(Recording.of(playing.run))
    :invitation(rival) => :challenge(rival)
    :words_only(words) => :words(words)
  }
}

task open_link {
  match address.contents() {
    :no_link => {}
    :damaged_link => @phase = :standing_by(true)
    :whole_link(opened) => {
      @phase = :off_air
      @programme = match opened {
        :challenge(rival) => :invitation(rival)
        :words(words) => :words_only(words)
      }
    }
  }
}

// What started or resumed a run.
pub type Press = key | pointer

// Enter and Space send a button a click too, but one with no count.
pub fn Press.of(click: PointerEvent) -> Press {
  if click.click_count == 0 { :key } else { :pointer }
}

// Starts the run that has been dealt.
pub fn go_live(press: Press) {
  delivery.open_programme()
  go_on_air(press)
}

pub fn start_fresh_run(press: Press) {
  address.clear()
  @programme = :solo
  replace_run(playing.fresh_seed(), press)
}

// The run gets nothing from its rival but the seed.
pub fn start_challenge(rival: Recording, press: Press) {
  address.keep(:challenge(rival))
  @programme = :challenge(rival)
  replace_run(rival.seed, press)
}

fn replace_run(seed: Seed, press: Press) {
  playback.stop()
  playing.deal(seed)
  go_live(press)
}

// A key that's let go in another window is never reported, so a pause lets go of them all.
pub fn pause() {
  if @phase != :on_air { return }
  @phase = :paused
  playing.release_all()
}

pub fn resume(press: Press) {
  if @phase == :paused { go_on_air(press) }
}

fn go_on_air(press: Press) {
  @phase = :on_air
  if press == :pointer { ignore_clicks() } else { ignore_clicks.stop() }
}

// The second half of a double click on a card's button isn't meant for the word that's under it.
action ignore_clicks() {
  restart if running

  await sleep(300ms)
}

pub live takes_clicks = @phase == :on_air and not ignore_clicks.running

task pause_when_left {
  loop {
    await Window.wait_for(["blur", "visibilitychange"])
    pause()
  }
}

task roll {
  run while @phase == :on_air

  await playing.play_until_over()
  cut_off()
}

fn cut_off() {
  record.submit(playing.run.ratings.viewers)
  delivery.play(:test_tone)

  // The address keeps the bulletin, so that a reload doesn't lose it.
  if not playing.run.bulletin.said.is_empty() { address.keep(link_to_bulletin()) }
  @phase = :cut_off
}

// The test card soaks up the last clicks of a run, which would otherwise hit the transcript's
// buttons.
task show_test_card {
  run while @phase == :cut_off

  await sleep(1400ms)
  @phase = :off_air
}
