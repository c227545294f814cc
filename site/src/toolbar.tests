import test_tabs { css, role, wait }
import ./helpers { offset, start }

with test_tabs

test "a pause holds the run and hides the words, and it carries on from the same place" {
  set_time_limit(2m)
  tab = start()
  wait(3s)
  words = helpers.next_words(tab)
  match each("p", "escape", "button", "hide") {
    "button" => tab.click("Pause")
    "hide" => {
      tab.hide()
      tab.show()
    }
    pressed => tab.press(pressed)
  }

  held_at = offset(tab, ".script").1
  wait(1m)
  expect offset(tab, ".script").1 == held_at and helpers.next_words(tab) == []
  tab.click("Back on air")
  wait(1s)
  expect 20.0 < held_at - offset(tab, ".script").1 < 30.0 and helpers.next_words(tab) == words
}

test "a key that's let go during a pause isn't still held after it" {
  tab = start()
  tab.key_down("left")
  tab.press("?")
  tab.key_up("left")
  tab.click("Got it")
  tab.click("Back on air")
  wait(1s)
  expect offset(tab, ".cursor") == (320.0, 240.0)
}

test "a pause key that's held down pauses once" {
  tab = start()
  tab.key_down("p")
  tab.key_repeat("p")
  expect tab.is_visible("Back on air")
}

test "one press of Escape pauses, though a tooltip is showing" {
  tab = start()
  button = each("Pause", "Turn sound off", "How to play")
  if each("pointer", "tab") == "pointer" {
    tab.hover(button)
  } else {
    tab.focus(if button == "Turn sound off" { "Pause" } else { "Turn sound off" })
    tab.press(if button == "Pause" { "shift+tab" } else { "tab" })
  }

  wait(1s)
  expect tab.has_text(role(:tooltip), button) and tab.is_visible("LIVE")
  tab.press("escape")
  expect tab.is_visible("Back on air") and not tab.is_visible(role(:tooltip))
  held_at = offset(tab, ".script").1
  wait(1s)
  expect offset(tab, ".script").1 == held_at
}

test "Escape closes the help, and leaves the run paused" {
  tab = start()
  tab.click("How to play")
  expect tab.is_visible("Got it")
  tab.press("escape")
  expect not tab.is_visible("Got it") and tab.is_visible("Back on air")
}

test "a jump to a clicked word survives a pause" {
  tab = start()
  word = helpers.next_words(tab)[0]
  first_letter = helpers.slab_edges(tab, 0).0 + helpers.cell_width / 2.0
  helpers.click_at(tab, first_letter, helpers.next_line_y(tab))
  wait(150ms)
  tab.press("p")
  tab.press("p")
  wait(2s)
  expect tab.texts(css(".read text")) == [word]
}

test "P neither starts a run nor dismisses a transcript" {
  tab = test_tabs.open_tab("/")
  tab.press("p")
  tab.click("Go live")
  helpers.finish(tab)
  tab.press("p")
  expect tab.is_visible("Tonight’s bulletin")
}

test "a key that's let go in another window, unreported, isn't still held on return" {
  tab = start()
  tab.key_down("left")
  tab.hide()
  tab.show()
  tab.click("Back on air")
  wait(1s)
  expect offset(tab, ".cursor") == (320.0, 240.0)
}

test "whatever has the pointer or the focus, and whatever is held, one press of Escape pauses" {
  set_time_limit(3m)
  tab = start()
  is_pointer = each(true, false)
  for position in 1..=tab.count(css("button")) {
    button = css(".tools button:nth-child({position})")
    for held in ["x", "shift", "ctrl", "alt"] {
      tab.key_down(held)
      tab.hover(css(".screen"))
      if is_pointer { tab.hover(button) } else { tab.focus(button) }
      wait(350ms)
      expect tab.is_visible("LIVE")

      tab.key_down("escape")
      tab.key_repeat("escape")
      expect tab.is_visible("Back on air") and not tab.is_visible(role(:tooltip))
      tab.key_up("escape")
      tab.key_up(held)
      tab.press("p")
    }
  }
}

test "Escape resumes a paused run once, however long it's held" {
  tab = start()
  tab.press("escape")
  tab.key_down("escape")
  expect tab.is_visible("LIVE")
  tab.key_repeat("escape")
  expect tab.is_visible("LIVE")
}
