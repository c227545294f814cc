import test_tabs { css, wait }
import ./helpers { offset, start }

with test_tabs

test "a held key runs the cursor off the edge and glides, and letting go drops it" {
  (key, sign) = each(("left", -1.0), ("a", -1.0), ("right", 1.0), ("d", 1.0))
  tab = start()
  tab.key_down(key)
  wait(600ms)
  (x, y) = offset(tab, ".cursor")
  expect (x - 320.0) * sign > 200.0 and y < 260.0
  tab.key_up(key)
  wait(500ms)
  expect offset(tab, ".cursor").0 == x and offset(tab, ".cursor").1 >= 324.0
}

test "the cursor runs on while ← is held, though A is let go" {
  tab = start()
  tab.key_down("left")
  tab.key_down("a")
  tab.key_up("a")
  wait(600ms)
  expect offset(tab, ".cursor").0 < 120.0
}

test "whichever keys go down and up, the cursor follows the latest that's still held" {
  set_time_limit(2m)
  tab = start()
  tab.set_frame_rate(100)
  wait(100ms)
  var held = List<Text>()

  // Each pair of keys goes down, and then comes up in either order. The cursor stays on its mark.
  keys = ["left", "right", "a", "d"]
  for first in keys {
    for second in keys.filter(key => key != first) {
      for key in [first, second, first, second, first, second, second, first] {
        if held.find(key) is some(at) {
          tab.key_up(held.remove(at))
        } else {
          tab.key_down(key)
          held.push(key)
        }

        before = offset(tab, ".cursor").0
        wait(10ms)
        moved = offset(tab, ".cursor").0 - before
        expect (moved < 0.0) == (held.last() is some("left" | "a"))
        expect (moved > 0.0) == (held.last() is some("right" | "d"))
      }
    }
  }
}

test "Down, S and Space each jump straight down" {
  tab = start()
  tab.press(each("down", "s", "space"))
  wait(600ms)
  expect offset(tab, ".cursor").0 == 320.0 and offset(tab, ".cursor").1 >= 324.0
}

test "a jump key that's held down jumps once" {
  tab = start()
  tab.key_down("down")
  wait(2s)
  tab.key_repeat("down")
  wait(1s)
  expect tab.count(css(".read")) == 1
}

test "a key that's pressed with Ctrl, Alt or Meta is left to the browser" {
  tab = start()
  tab.press(each("ctrl+s", "alt+down", "meta+s"))
  wait(600ms)
  expect offset(tab, ".cursor") == (320.0, 240.0)
}

test "keys that are pressed before the run don't carry into it" {
  tab = test_tabs.open_tab("/")
  tab.press("down")
  tab.click("Go live")
  wait(1s)
  expect offset(tab, ".cursor") == (320.0, 240.0)
}

test "a jump that comes too late doesn't turn the sound back on" {
  set_time_limit(2m)
  tab = start()
  tab.click("Turn sound off")
  tab.set_frame_rate(10)
  expect test_tabs.becomes_true(30s, () => tab.is_visible("OFF AIR"))
  tab.press("space")
  expect tab.is_visible("Turn sound on")
}

test "from a run to its transcript, no key that moves the cursor presses a button" {
  set_time_limit(2m)
  tab = start()
  tab.set_frame_rate(10)
  tab.focus(each("Pause", "Turn sound off", "How to play"))
  expect test_tabs.becomes_true(30s, () => offset(tab, ".script").1 < -230.0)

  // A jump from this high ends the run, and then the test card is up for 1.4 s.
  for _ in 0..6 {
    for key in ["space", "down", "s", "left", "a", "right", "d"] { tab.press(key) }
    expect tab.is_visible("Turn sound off") and not tab.is_visible("Got it")
    wait(500ms)
  }

  expect tab.is_visible("Tonight’s bulletin")
}
