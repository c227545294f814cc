// A finished bulletin, read again at the pace of real news.
import ./delivery
import ./rules/bulletin { Bulletin, Said }

// As much as she has read so far, while a playback lasts.
pub var so_far: Bulletin? = none

pub action start(spoken: Bulletin) {
  restart if running

  var heard = Bulletin()
  for said in spoken.said {
    delivery.read_out(heard.say(said.word))
    @so_far = heard
    await sleep(time_for(said))
  }

  @so_far = none
}

pub fn stop() {
  start.stop()
  delivery.fall_silent()
  @so_far = none
}

fn time_for(said: Said) -> Duration {
  gap = if said.ends_story() { 1100ms } else if said.is_stumble { 900ms } else { 400ms }
  gap + 50ms * said.word.text.size
}
