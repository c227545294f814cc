import test_tabs { wait }
import ./helpers { rise_in, start }

with test_tabs

// From 2 s to 4 s into a run, the script rises by 26 pixels a second.
test "a stall plays only a tenth of a second, and so doesn't end the run" {
  tab = start()
  wait(2s)
  tab.set_frame_rate(1)
  wait(1500ms)

  // That's two frames, since a test's wait ends with one of its own.
  for _ in 0..5 { expect rise_in(tab, 1s) == 2 * 2600 }
  wait(30s)
  expect tab.is_visible("LIVE")
}

test "a run keeps its pace at any frame rate from ten a second up" {
  tab = start()
  wait(2s)
  tab.set_frame_rate(each(10, 60, 144))
  wait(200ms)
  expect (rise_in(tab, 1s) - 26_000).abs() <= 500
}

// A test's frames come at whole milliseconds, and a real screen's don't.
test "a second of frames plays a thousand milliseconds" {
  rate = each(60, 144)
  times = List.filled_by(rate + 1, frame => 0.25 + F64(frame * 1000) / F64(rate))
  expect List.filled_by(rate, i => ms_between(times[i], times[i + 1])).sum() == 1000
}
