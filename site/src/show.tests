import test_tabs { css, wait }
import ./helpers { damage_notice, finish, land_on, next_words, offset, rise_in, start }

with test_tabs

test "a run goes from standing by to its transcript, and a damaged link's notice never comes back" {
  set_time_limit(2m)
  tab = test_tabs.open_tab("/?bulletin=5-x")
  expect tab.is_visible(damage_notice)
  expect tab.texts(css(".lower-third b, .ticker, .lamp"))
    == ["COMING UP", "TELEPROMPTER “COMPLETELY UNDER CONTROL”, SAYS STATION", "STAND BY"]

  helpers.press(tab, "Go live")
  always(
    () => not tab.is_visible(damage_notice),
    () => {
      tab.press("p")
      expect tab.texts(css(".lamp")) == ["STAND BY"] and tab.is_visible("We’ll be right back")
      tab.click("Back on air")
      helpers.go_off_air(tab)
      expect tab.is_visible("We are experiencing technical difficulties")
      finish(tab)
    },
  )

  expect tab.count(css(".sheet button")) == 4
  expect tab.texts(css(".sheet button:enabled")) == ["Go live again"]
}

test "a pause holds the run and hides the words, and it carries on from the same place" {
  set_time_limit(2m)
  tab = start()
  wait(3s)
  words = next_words(tab)
  match each("p", "escape", "button", "hide") {
    "button" => tab.click("Pause")
    "hide" => {
      tab.hide()
      tab.show()
    }
    pressed => tab.press(pressed)
  }

  held_at = offset(tab, ".script").1
  wait(1m)
  expect offset(tab, ".script").1 == held_at and next_words(tab) == []
  tab.click("Back on air")
  wait(1s)
  expect 20.0 < held_at - offset(tab, ".script").1 < 30.0 and next_words(tab) == words
}

test "a jump to a clicked word survives a pause" {
  tab = start()
  word = next_words(tab)[0]
  first_letter = helpers.slab_edges(tab, 0).0 + helpers.cell_width / 2.0
  helpers.click_at(tab, first_letter, helpers.next_line_y(tab))
  wait(150ms)
  tab.press("p")
  tab.press("p")
  wait(2s)
  expect tab.texts(css(".read text")) == [word]
}

test "the next run starts afresh, even if a key was held as the last one ended" {
  set_time_limit(2m)
  tab = start()
  first_line = next_words(tab)
  _ = land_on(tab, [:verb])
  expect test_tabs.becomes_true(30s, () => helpers.next_line_y(tab) < 104.0)
  tab.key_down("left")
  finish(tab)
  tab.click("Go live again")
  wait(1s)
  expect next_words(tab) != first_line and offset(tab, ".cursor") == (320.0, 240.0)
  expect tab.texts(css(".gauges dd")) == ["0", "×1", "1.0"] and tab.count(css(".read")) == 0
}

// No step of a test takes the focus to another window. But Tab goes on from the page's last button
// to the browser's own, and the window then gets the same blur, while it can still be seen.
test "the run pauses each time that the window loses the focus, and not while it keeps it" {
  tab = start()
  for _ in 0..2 {
    tab.focus("Turn sound off")
    tab.press("tab")
    expect tab.is_focused("How to play") and tab.is_visible("LIVE")
    tab.press("tab")
    expect test_tabs.becomes_true(1s, () => tab.is_visible("Back on air"))
    expect rise_in(tab, 1m) == 0
    tab.click("Back on air")
  }
}
