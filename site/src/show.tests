import test_tabs { BrowserTab, wait }
import ./helpers { offset, start }

with test_tabs

// How far the script rises in this time, in thousandths of a pixel.
fn rise_in(tab: BrowserTab, time: Duration) -> Int {
  before = offset(tab, ".script").1
  wait(time)
  ((before - offset(tab, ".script").1) * 1000.0).round().to_int() else panic("that isn't a number")
}

// No step of a test takes the focus to another window. But Tab goes on from the page's last button
// to the browser's own, and the window then gets the same blur, while it can still be seen.
test "the run pauses each time that the window loses the focus, and not while it keeps it" {
  tab = start()
  for _ in 0..2 {
    tab.focus("Turn sound off")
    tab.press("tab")
    expect tab.is_focused("How to play") and tab.is_visible("LIVE")
    tab.press("tab")
    expect test_tabs.becomes_true(1s, () => tab.is_visible("Back on air"))
    expect rise_in(tab, 1m) == 0
    tab.click("Back on air")
  }
}

// From 2 s to 4 s into a run, the script rises by 26 pixels a second.
test "a stall plays only a tenth of a second, and so doesn't end the run" {
  tab = start()
  wait(2s)
  tab.set_frame_rate(1)
  wait(1500ms)

  // That's two frames, since a test's wait ends with one of its own.
  for _ in 0..5 { expect rise_in(tab, 1s) == 2 * 2600 }
  wait(30s)
  expect tab.is_visible("LIVE")
}

test "a run keeps its pace at any frame rate from ten a second up" {
  tab = start()
  wait(2s)
  tab.set_frame_rate(each(10, 60, 144))
  wait(200ms)
  expect (rise_in(tab, 1s) - 26_000).abs() <= 500
}

// A test's frames come at whole milliseconds, and a real screen's don't.
test "a second of frames plays a thousand milliseconds" {
  rate = each(60, 144)
  times = List.filled_by(rate + 1, frame => 0.25 + F64(frame * 1000) / F64(rate))
  expect List.filled_by(rate, i => ms_between(times[i], times[i + 1])).sum() == 1000
}
