// The player's largest audience, which the browser keeps.
import storage

live best = storage.slot("best audience", 0)
pub live audience = @best.value

// The record that the last run set, if it did. Another tab may have beaten it since.
var set_by_last_run: Int? = none
pub live is_new = @set_by_last_run == @audience

pub fn submit(viewers: Int) {
  @set_by_last_run = if viewers > @audience { viewers } else { none }
  if @set_by_last_run is not none { @best.change(it => it = max(it, viewers)) }
}
