// What the newsreader is saying at this moment.
import ./rules/bulletin { Said }

pub var saying: Said? = none

pub action read_out(said: Said) {
  restart if running

  @saying = said
  await sleep(1100ms)
  @saying = none
}
