import test_tabs { BrowserTab, becomes_true, css, open_tab, wait }
import ./helpers { lies_within }
import ./rules/helpers as rule_helpers { link_of_size }

with test_tabs

// The sign sticks to the foot of its box, which may be at a fraction of a pixel.
fn shows_sign(tab: BrowserTab, box: Str) -> Bool {
  sign = "{box} .more span"
  tab.count(css(sign)) > 0 and lies_within(tab, sign, box, overhang: 0.5)
}

test "a long bulletin shows that there's more below, until it's scrolled to its end" {
  set_time_limit(2m)
  tab = open_tab("/?bulletin={link_of_size(150)}")
  tab.resize(390, 700)
  tab.click("Copy link")
  expect tab.has_text(css(".tally"), "150 words")
    and (tab.copied() else panic("it's not copied")).size < 2000
  expect becomes_true(2s, () => shows_sign(tab, ".stories"))

  tab.scroll_by(css(".stories"), 0.0, 200.0)
  wait(1s)
  expect shows_sign(tab, ".stories")
  tab.scroll_by(css(".stories"), 0.0, 5000.0)
  expect becomes_true(2s, () => not tab.is_visible("More below"))
  expect lies_within(tab, ".stories p:last-of-type", ".stories")
  tab.scroll_by(css(".stories"), 0.0, -40.0)
  expect becomes_true(2s, () => shows_sign(tab, ".stories"))
}

test "the sign follows the window's size, and a bulletin that fits has none" {
  tab = open_tab("/?bulletin={link_of_size(30)}")
  for (width, height, is_long) in [(1280, 800, false), (320, 256, true), (1280, 800, false)] {
    tab.resize(width, height)
    expect becomes_true(2s, () => shows_sign(tab, ".stories") == is_long)
  }
}

test "the help has the sign too, where it doesn't fit" {
  tab = open_tab("/")
  tab.resize(390, 700)
  tab.click("How to play")
  expect becomes_true(2s, () => shows_sign(tab, "dialog"))
  tab.scroll_by(css("dialog"), 0.0, 5000.0)
  expect becomes_true(2s, () => not tab.is_visible("More below"))
}

test "the help's sign never lies over Got it" {
  set_time_limit(2m)
  tab = test_tabs.open_blank_tab()
  if each(true, false) { tab.add_touch_screen() }
  tab.resize(700, 600)
  tab.visit("/")
  tab.click("How to play")
  wait(500ms)
  button_top = tab.bounding_box("Got it").y.to_int() else panic("that isn't a number")
  var signs = 0
  for step in 0..10 {
    tab.resize(700, button_top + 10 * step)
    wait(500ms)
    if not shows_sign(tab, "dialog") { continue }
    signs += 1
    expect not tab.bounding_box(css(".more span")).overlaps(tab.bounding_box("Got it"))
  }

  // The windows run from one that cuts the button off to one that has room for it.
  expect 0 < signs < 10
}
