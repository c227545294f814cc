import test_tabs { BrowserTab, becomes_true, css, open_tab, role, wait }
import ./helpers { finish, go_off_air, land_on, lies_within, offset, start }
import ./rules/helpers as rule_helpers { link_of_size }

with test_tabs

// Moving the cursor.

test "a held key runs the cursor off the edge and glides, and letting go drops it" {
  (key, sign) = each(("left", -1.0), ("a", -1.0), ("right", 1.0), ("d", 1.0))
  tab = start()
  tab.key_down(key)
  wait(600ms)
  (x, y) = offset(tab, ".cursor")
  expect (x - 320.0) * sign > 200.0 and y < 260.0
  tab.key_up(key)
  wait(500ms)
  expect offset(tab, ".cursor").0 == x and offset(tab, ".cursor").1 >= 324.0
}

test "the cursor runs on while ← is held, though A is let go" {
  tab = start()
  tab.key_down("left")
  tab.key_down("a")
  tab.key_up("a")
  wait(600ms)
  expect offset(tab, ".cursor").0 < 120.0
}

test "whichever keys go down and up, the cursor follows the latest that's still held" {
  set_time_limit(2m)
  tab = start()
  tab.set_frame_rate(100)
  wait(100ms)
  var held = List<Text>()

  // Each pair of keys goes down, and then comes up in either order. The cursor stays on its mark.
  keys = ["left", "right", "a", "d"]
  for first in keys {
    for second in keys.filter(key => key != first) {
      for key in [first, second, first, second, first, second, second, first] {
        if held.find(key) is some(at) {
          tab.key_up(held.remove(at))
        } else {
          tab.key_down(key)
          held.push(key)
        }

        before = offset(tab, ".cursor").0
        wait(10ms)
        moved = offset(tab, ".cursor").0 - before
        expect (moved < 0.0) == (held.last() is some("left" | "a"))
        expect (moved > 0.0) == (held.last() is some("right" | "d"))
      }
    }
  }
}

test "Down, S and Space each jump straight down" {
  tab = start()
  tab.press(each("down", "s", "space"))
  wait(600ms)
  expect offset(tab, ".cursor").0 == 320.0 and offset(tab, ".cursor").1 >= 324.0
}

test "a jump key that's held down jumps once" {
  tab = start()
  tab.key_down("down")
  wait(2s)
  tab.key_repeat("down")
  wait(1s)
  expect tab.count(css(".read")) == 1
}

test "a key that's pressed with Ctrl, Alt or Meta is left to the browser" {
  tab = start()
  tab.press(each("ctrl+s", "alt+down", "meta+s"))
  wait(600ms)
  expect offset(tab, ".cursor") == (320.0, 240.0)
}

test "keys that are pressed before the run don't carry into it" {
  tab = open_tab("/")
  tab.press("down")
  tab.click("Go live")
  wait(1s)
  expect offset(tab, ".cursor") == (320.0, 240.0)
}

test "a key that's let go during a pause isn't still held after it" {
  tab = start()
  tab.key_down("left")
  tab.press("?")
  tab.key_up("left")
  tab.click("Got it")
  tab.click("Back on air")
  wait(1s)
  expect offset(tab, ".cursor") == (320.0, 240.0)
}

test "a key that's let go in another window, unreported, isn't still held on return" {
  tab = start()
  tab.key_down("left")
  tab.hide()
  tab.show()
  tab.click("Back on air")
  wait(1s)
  expect offset(tab, ".cursor") == (320.0, 240.0)
}

test "Space jumps after a click on the sound button, and doesn't press it again" {
  tab = start()
  _ = land_on(tab, [:verb])
  tab.click("Turn sound off")
  tab.press("space")
  wait(2s)
  expect tab.is_visible("Turn sound on") and tab.count(css(".read")) == 2
}

// Late keys, as a run ends.

test "a jump that comes too late doesn't turn the sound back on" {
  set_time_limit(2m)
  tab = start()
  tab.click("Turn sound off")
  go_off_air(tab)
  tab.press("space")
  expect tab.is_visible("Turn sound on")
}

test "from a run to its transcript, no key that moves the cursor presses a button" {
  set_time_limit(2m)
  tab = start()
  tab.set_frame_rate(10)
  tab.focus(each("Pause", "Turn sound off", "How to play"))
  expect becomes_true(30s, () => offset(tab, ".script").1 < -230.0)

  // A jump from this high ends the run, and then the test card is up for 1.4 s.
  for _ in 0..6 {
    for key in ["space", "down", "s", "left", "a", "right", "d"] { tab.press(key) }
    expect tab.is_visible("Turn sound off") and not tab.is_visible("Got it")
    wait(500ms)
  }

  expect tab.is_visible("Tonight’s bulletin")
}

test "a late press of Space doesn't throw the transcript away" {
  tab = start()
  finish(tab)
  tab.press("space")
  expect tab.is_visible("Tonight’s bulletin")
}

// Pausing and resuming.

test "a pause key that's held down pauses once" {
  tab = start()
  tab.key_down("p")
  tab.key_repeat("p")
  expect tab.is_visible("Back on air")
}

test "P and Escape neither start a run nor dismiss a transcript" {
  key = each("p", "escape")
  tab = open_tab("/")
  tab.press(key)
  tab.click("Go live")
  finish(tab)
  tab.press(key)
  expect tab.is_visible("Tonight’s bulletin")
}

test "one press of Escape pauses, though a tooltip is showing" {
  tab = start()
  button = each("Pause", "Turn sound off", "How to play")
  if each("pointer", "tab") == "pointer" {
    tab.hover(button)
  } else {
    tab.focus(if button == "Turn sound off" { "Pause" } else { "Turn sound off" })
    tab.press(if button == "Pause" { "shift+tab" } else { "tab" })
  }

  wait(1s)
  expect tab.has_text(role(:tooltip), button) and tab.is_visible("LIVE")
  tab.press("escape")
  expect tab.is_visible("Back on air") and not tab.is_visible(role(:tooltip))
  held_at = offset(tab, ".script").1
  wait(1s)
  expect offset(tab, ".script").1 == held_at
}

test "whatever has the pointer or the focus, and whatever is held, one press of Escape pauses" {
  set_time_limit(3m)
  tab = start()
  is_pointer = each(true, false)
  for position in 1..=tab.count(css("button")) {
    button = css(".tools button:nth-child({position})")
    for held in ["x", "shift", "ctrl", "alt"] {
      tab.key_down(held)
      tab.hover(css(".screen"))
      if is_pointer { tab.hover(button) } else { tab.focus(button) }
      wait(350ms)
      expect tab.is_visible("LIVE")

      tab.key_down("escape")
      tab.key_repeat("escape")
      expect tab.is_visible("Back on air") and not tab.is_visible(role(:tooltip))
      tab.key_up("escape")
      tab.key_up(held)
      tab.press("p")
    }
  }
}

test "Escape resumes a paused run once, however long it's held" {
  tab = start()
  tab.press("escape")
  tab.key_down("escape")
  expect tab.is_visible("LIVE")
  tab.key_repeat("escape")
  expect tab.is_visible("LIVE")
}

test "in a pause, Escape first closes a tooltip that's showing" {
  tab = start()
  tab.press("p")
  tab.hover("How to play")
  wait(1s)
  expect tab.is_visible(role(:tooltip))
  tab.press("escape")
  expect not tab.is_visible(role(:tooltip)) and tab.is_visible("Back on air")
  tab.press("escape")
  expect tab.is_visible("LIVE")
}

test "Escape closes the help, and leaves the run paused" {
  tab = start()
  tab.click("How to play")
  expect tab.is_visible("Got it")
  tab.press("escape")
  expect not tab.is_visible("Got it") and tab.is_visible("Back on air")
}

// Scrolling a transcript.

// How far the transcript is scrolled from its top.
fn scrolled(tab: BrowserTab) -> F64 {
  tab.bounding_box(css(".stories")).y - tab.bounding_box(css(".stories > :first-child")).y
}

test "the keys scroll a link's long transcript as soon as it shows" {
  tab = open_tab("/?bulletin={link_of_size(150)}")
  tab.resize(390, 700)
  wait(1s)
  expect scrolled(tab) == 0.0 and becomes_true(2s, () => tab.is_visible("More below"))
  tab.press("down")
  expect becomes_true(2s, () => 0.0 < scrolled(tab) <= 50.0)
  tab.press("pagedown")
  expect becomes_true(2s, () => scrolled(tab) > 150.0) and tab.is_visible("More below")
  tab.press("end")
  expect becomes_true(2s, () => not tab.is_visible("More below"))
  expect lies_within(tab, ".stories p:last-of-type", ".stories")
  tab.press("home")
  expect becomes_true(2s, () => scrolled(tab) == 0.0)
}

test "Space and the keys with Shift don't scroll a transcript, and ↓ scrolls it by 40 pixels" {
  tab = open_tab("/?bulletin={"pig-weds-nasa-again-".repeat(39)}pig-weds-nasa-again")
  tab.resize(390, 700)
  wait(1s)
  for key in ["shift+end", "shift+down", "space"] {
    tab.press(key)
    wait(500ms)
    expect scrolled(tab) == 0.0
  }

  tab.press("down")
  expect becomes_true(2s, () => scrolled(tab) == 40.0)
}

test "late jumps leave a challenge's result alone, and End then shows the rival's last story" {
  set_time_limit(2m)
  tab = helpers.take_challenge("/?bulletin={link_of_size(150)}")
  tab.resize(390, 700)
  helpers.follow(tab, "ZEUS BANS")
  go_off_air(tab)

  // The test card is up for 1.4 s of this.
  for _ in 0..13 {
    for key in ["space", "down"] { tab.press(key) }
    expect tab.is_visible("OFF AIR")
    wait(200ms)
  }

  expect tab.is_visible(css(".verdict")) and tab.is_visible("Play it back") and tab.copied() is none
  tab.press("end")
  expect becomes_true(2s, () => lies_within(tab, ".theirs p:last-child", ".stories"))
}

fn expect_keys_to_scroll(tab: BrowserTab) {
  expect scrolled(tab) == 0.0
  for (onward, back) in [("down", "up"), ("pagedown", "pageup"), ("end", "home")] {
    tab.press(onward)
    expect becomes_true(2s, () => scrolled(tab) > 0.0)
    tab.press(back)
    expect becomes_true(2s, () => scrolled(tab) == 0.0)
  }
}

test "whatever has been pressed on a transcript, each key still scrolls it" {
  set_time_limit(2m)
  tab = open_tab("/?bulletin={link_of_size(150)}")
  tab.resize(390, 700)
  wait(1s)
  for target in [css(".tally"), "Play it back", "Copy link", "Turn sound off", "How to play"] {
    tab.click(target)
    if tab.is_visible("Got it") { tab.click("Got it") }
    expect_keys_to_scroll(tab)
  }

  tab.focus("Copy text")
  expect_keys_to_scroll(tab)
  expect tab.is_focused("Copy text")
}

test "each key scrolls a run's transcript, even one that came up behind the help" {
  set_time_limit(3m)
  tab = start()
  tab.resize(320, 454)
  for _ in 0..4 { _ = helpers.tell_story(tab) }
  go_off_air(tab)
  reads_help = each(false, true)
  if reads_help { tab.press("?") }
  wait(3s)
  if reads_help { tab.press("escape") }
  expect_keys_to_scroll(tab)
}

test "a key that the transcript has no room for scrolls a page that's taller than its window" {
  tab = open_tab("/?bulletin={link_of_size(150)}")
  tab.resize(320, 256)
  tab.focus("Make your own")
  expect tab.bounding_box(css("h1")).y < 0.0
  tab.press("home")
  expect becomes_true(2s, () => tab.bounding_box(css("h1")).y >= 0.0)
}
