// The state of the page: the run that's being played, and the loop that drives it.
import ./address
import ./delivery
import ./playback
import ./record
import ./rules/controls { Controls, Key }
import ./rules/cursor { pixel }
import ./rules/game { Game }
import ./rules/link { Link }
import ./rules/recording { Recording }
import ./rules/writer { Seed }

pub type Phase = standing_by | on_air | paused | cut_off | off_air

// A frame that comes later than this slows the game down, so that a stall can't end a run.
const longest_frame_ms = 100

pub var phase = Phase.standing_by
pub var run = new_run()
pub var player = Controls()

// The link that was in the address as the page loaded: a friend's, or the player's own from
// before a reload. It lasts until the player goes live.
pub var received: Link? = none
pub var is_link_damaged = false

// The run to beat, from the start of a challenge until the player leaves its result.
pub var rival: Recording? = none

pub live spoken = @received?.bulletin() else @run.bulletin

// As much of the bulletin as the studio is showing.
pub live aired = playback.so_far else @spoken

task open_link {
  match address.contents() {
    :no_link => {}
    :damaged_link => @is_link_damaged = true
    :whole_link(opened) => {
      @received = opened
      @phase = :off_air
    }
  }
}

// What a link to the bulletin on the sheet carries.
pub fn current_link() -> Link { @received else :challenge(Recording.of(@run)) }

fn new_run() -> Game { Game(Seed.latest(Random.below(1_000_000_000))) }

// What started or resumed a run.
pub type Press = key | pointer

// Enter and Space send a button a click too, but one with no count.
pub fn Press.of(click: PointerEvent) -> Press {
  if click.click_count == 0 { :key } else { :pointer }
}

pub fn go_live(press: Press) {
  if @phase == :off_air { reset(none) }
  go_on_air(press)
}

pub fn challenge(recorded: Recording, press: Press) {
  reset(recorded)
  go_on_air(press)
}

fn go_on_air(press: Press) {
  if @phase != :paused { delivery.open_programme() }
  @phase = :on_air
  if press == :pointer { ignore_clicks() } else { ignore_clicks.stop() }
}

// The run gets nothing from its rival but the seed.
fn reset(take opponent: Recording?) {
  playback.stop()
  if opponent is some(recorded) {
    address.keep(:challenge(recorded))
    @run = Game(recorded.seed)
  } else {
    address.clear()
    @run = new_run()
  }

  @received = none
  @rival = opponent
  @player = Controls()
}

// The second half of a double click on a card's button isn't meant for the word that's under it.
action ignore_clicks() {
  restart if running

  await sleep(300ms)
}

// A key that's let go in another window is never reported, so a pause lets go of them all.
pub fn pause() {
  if @phase != :on_air { return }
  @phase = :paused
  for key in Key.all { release(key) }
}

task pause_when_left {
  loop {
    await Window.wait_for(["blur", "visibilitychange"])
    pause()
  }
}

pub fn hold(key: Key) { @player.hold(key) }

pub fn release(key: Key) { @player.release(key) }

pub fn jump() { @player.jump() }

// Aims at a point of the screen.
pub fn aim(x: Int, y: Int) {
  if @phase != :on_air or ignore_clicks.running { return }
  @player.aim(x, y + @run.scroll.top / pixel)
}

task roll {
  run while @phase == :on_air

  var last_frame = await Window.next_frame()
  while not @run.is_over() {
    now = await Window.next_frame()
    play(ms_between(last_frame, now))
    last_frame = now
  }

  cut_off()
}

// Each time is rounded, and not the gap, so that no fraction of a millisecond is lost.
fn ms_between(last_frame: F64, now: F64) -> Int {
  (now.floor() - last_frame.floor()).to_int_clamped(0, longest_frame_ms)
}

fn cut_off() {
  record.submit(@run.ratings.viewers)
  delivery.play(:test_tone)

  // The address keeps the bulletin, so that a reload doesn't lose it.
  if not @run.bulletin.said.is_empty() { address.keep(current_link()) }
  @phase = :cut_off
}

// The test card soaks up the last clicks of a run, which would otherwise hit the transcript's
// buttons.
task show_test_card {
  run while @phase == :cut_off

  await sleep(1400ms)
  @phase = :off_air
}

fn play(ms: Int) {
  for _ in 0..ms {
    if @run.step(@player.next_input(@run)) is some(landing) { delivery.read_out(landing.said) }
  }
}
