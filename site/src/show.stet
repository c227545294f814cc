// What the page is showing, and each way in which that changes.
import ./address
import ./delivery
import ./playback
import ./playing
import ./record
import ./rules/link { Link }
import ./rules/recording { Recording }

pub type Phase = standing_by | on_air | paused | cut_off | off_air

pub var phase = Phase.standing_by

// The link that was in the address as the page loaded: a friend's, or the player's own from
// before a reload. It lasts until the player goes live.
pub var received: Link? = none
pub var is_link_damaged = false

// The run to beat, from the start of a challenge until the player leaves its result.
pub var rival: Recording? = none

pub live spoken = @received?.bulletin() else playing.run.bulletin

// As much of the bulletin as the studio is showing.
pub live aired = playback.so_far else @spoken

task open_link {
  match address.contents() {
    :no_link => {}
    :damaged_link => @is_link_damaged = true
    :whole_link(opened) => {
      @received = opened
      @phase = :off_air
    }
  }
}

// What a link to the bulletin on the sheet carries.
pub fn current_link() -> Link { @received else :challenge(Recording.of(playing.run)) }

// What started or resumed a run.
pub type Press = key | pointer

// Enter and Space send a button a click too, but one with no count.
pub fn Press.of(click: PointerEvent) -> Press {
  if click.click_count == 0 { :key } else { :pointer }
}

pub fn go_live(press: Press) {
  if @phase == :off_air { reset(none) }
  go_on_air(press)
}

pub fn challenge(recorded: Recording, press: Press) {
  reset(recorded)
  go_on_air(press)
}

fn go_on_air(press: Press) {
  if @phase != :paused { delivery.open_programme() }
  @phase = :on_air
  if press == :pointer { ignore_clicks() } else { ignore_clicks.stop() }
}

// The run gets nothing from its rival but the seed.
fn reset(take opponent: Recording?) {
  playback.stop()
  if opponent is some(recorded) {
    address.keep(:challenge(recorded))
    playing.deal(recorded.seed)
  } else {
    address.clear()
    playing.deal(playing.fresh_seed())
  }

  @received = none
  @rival = opponent
}

pub live takes_clicks = @phase == :on_air and not ignore_clicks.running

// The second half of a double click on a card's button isn't meant for the word that's under it.
action ignore_clicks() {
  restart if running

  await sleep(300ms)
}

// A key that's let go in another window is never reported, so a pause lets go of them all.
pub fn pause() {
  if @phase != :on_air { return }
  @phase = :paused
  playing.release_all()
}

task pause_when_left {
  loop {
    await Window.wait_for(["blur", "visibilitychange"])
    pause()
  }
}

task roll {
  run while @phase == :on_air

  await playing.play_until_over()
  cut_off()
}

fn cut_off() {
  record.submit(playing.run.ratings.viewers)
  delivery.play(:test_tone)

  // The address keeps the bulletin, so that a reload doesn't lose it.
  if not playing.run.bulletin.said.is_empty() { address.keep(current_link()) }
  @phase = :cut_off
}

// The test card soaks up the last clicks of a run, which would otherwise hit the transcript's
// buttons.
task show_test_card {
  run while @phase == :cut_off

  await sleep(1400ms)
  @phase = :off_air
}
