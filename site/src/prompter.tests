import test_tabs { BrowserTab, css, open_tab, wait }
import ./helpers { cell_width, jump_at, land_on, next_line_y, next_words, slab_edges, start }
import ./rules/helpers as rule_helpers { cactus_link, link_opening_with, second_edition_additions }

with test_tabs

test "the script holds still until the player goes live" {
  tab = open_tab("/")
  at_rest = tab.attribute(css(".script"), "transform")
  wait(5s)
  expect tab.attribute(css(".script"), "transform") == at_rest
  tab.click("Go live")
  wait(3s)
  expect tab.attribute(css(".script"), "transform") != at_rest
}

// Where Chromium has drawn something, in the units of the screen's viewBox. Unlike an attribute,
// this takes in whatever the style sheets do.
data Drawn { left: F64, right: F64, top: F64, bottom: F64 }

fn all_drawn(tab: BrowserTab, selector: Str) -> List<Drawn> {
  screen = tab.bounding_box(css(".screen"))
  scale = 640.0 / screen.width
  tab.bounding_boxes(css(selector)).map(box => Drawn {
    left: (box.x - screen.x) * scale,
    right: (box.x + box.width - screen.x) * scale,
    top: (box.y - screen.y) * scale,
    bottom: (box.y + box.height - screen.y) * scale,
  })
}

fn drawn(tab: BrowserTab, selector: Str) -> Drawn {
  [only] = all_drawn(tab, selector) else panic("there's more than one")
  only
}

fn is_near(a: F64, b: F64, within: F64 = 0.1) -> Bool { (a - b).abs() < within }

fn Drawn.runs(self, left: F64, right: F64, within: F64 = 0.1) -> Bool {
  is_near(@left, left, within: within) and is_near(@right, right, within: within)
}

// A font's box may stand out a little from its letters, and is as tall as the font likes.
fn Drawn.is_written_on(self, slab: Drawn) -> Bool {
  @runs(slab.left, slab.right, within: 1.0)
    and is_near(@top + @bottom, slab.top + slab.bottom, within: 8.0)
}

test "in a real browser, each word is as wide as its slab, at a cell for each letter" {
  tab = open_tab("/")
  tab.resize(each(1280, 390), 800)
  tab.click("Go live")
  cell = tab.bounding_box(css(".screen")).width / 40.0
  slabs = tab.bounding_boxes(css(".word rect"))
  letters = tab.bounding_boxes(css(".word text"))
  words = tab.texts(css(".word text"))
  expect words.size > 20
  for i, word in words {
    expect (slabs[i].width - cell * F64(word.size)).abs() < 0.1
    expect (letters[i].x - slabs[i].x).abs() < 1.0
    expect (letters[i].width - slabs[i].width).abs() < 1.0
  }
}

test "in a real browser, each word that the second edition added is as wide as its slab" {
  set_time_limit(3m)
  tab = open_tab("/")
  for word in second_edition_additions.words() {
    tab.visit("/?bulletin={link_opening_with(word)}")
    tab.click(css("button.primary", showing: "Beat"))
    position = next_words(tab).find(word) else panic("it isn't on the line")
    (slab, left) = (all_drawn(tab, ".next rect")[position], slab_edges(tab, position).0)
    expect slab.runs(left, left + cell_width * F64(word.size))
    expect all_drawn(tab, ".next text")[position].is_written_on(slab)
  }
}

test "in a real browser, each slab on each line is at the place where it catches the cursor" {
  tab = start()
  tab.resize(each(1280, 390), 800)
  expect drawn(tab, ".cue-mark").runs(272.0, 368.0) and is_near(drawn(tab, ".cue-mark").top, 240.0)

  for row in 0..tab.count(css(".line")) {
    this_line = helpers.line_at(row)
    letters = all_drawn(tab, "{this_line} text")
    for i, slab in all_drawn(tab, "{this_line} rect") {
      left = slab_edges(tab, i, row: row).0
      word = tab.texts(css("{this_line} text"))[i]
      expect slab.runs(left, left + cell_width * F64(word.size)) and letters[i].is_written_on(slab)
      expect is_near(slab.top, 324.0 + helpers.line_spacing * F64(row))
    }
  }
}

// This takes every figure from what Chromium draws, as a player's eye does.
test "in a real browser, the cursor lands if it's seen to overlap a word, and misses if it isn't" {
  set_time_limit(2m)
  tab = start()
  tab.resize(each(1280, 390), 800)
  word = next_words(tab)[1]
  slab = all_drawn(tab, ".next rect")[1]
  figure = drawn(tab, ".cursor")
  reach = (figure.right - figure.left) / 2.0
  overlap = each(1.0, 0.0)
  x = each(slab.left - reach + overlap, slab.right + reach - overlap)
  jump_at(tab, x)
  expect drawn(tab, ".cursor").runs(x - reach, x + reach)
  expect tab.texts(css(".read text")) == if overlap > 0.0 { [word] } else { [] }
}

test "in a real browser, a word keeps its place once it's landed on, and after it's left" {
  tab = start()
  for fits in [false, true] {
    (words, slabs) = (next_words(tab), all_drawn(tab, ".next rect"))
    word = if fits { land_on(tab, [:noun, :adjective]) } else { land_on(tab, [:verb]) }
    slab = slabs[words.find(word) else panic("it wasn't on the line")]
    wait(300ms)
    underfoot = drawn(tab, ".read rect")
    expect underfoot.runs(slab.left, slab.right)
    expect is_near(drawn(tab, ".cursor").bottom, underfoot.top)
    expect drawn(tab, ".underfoot text").is_written_on(underfoot)

    tab.press("down")
    wait(100ms)
    expect tab.count(css(".read rect")) == 0
    expect all_drawn(tab, ".read text").last()?.runs(slab.left, slab.right, within: 1.0) == true
  }
}

fn is_cursor_true_to_size(tab: BrowserTab) -> Bool {
  x = helpers.offset(tab, ".cursor").0
  drawn(tab, ".cursor").runs(x - 6.0, x + 6.0) and drawn(tab, ".cursor rect").runs(x - 6.0, x + 6.0)
}

test "in a real browser, the cursor is as wide as it lands, all through a jump" {
  tab = start()
  tab.key_down("left")
  wait(300ms)
  expect tab.count(css(".airborne")) == 1 and is_cursor_true_to_size(tab)
  tab.key_up("left")
  always(
    () => is_cursor_true_to_size(tab),
    () => {
      _ = land_on(tab, [:verb])
      wait(300ms)
    },
  )
}

// A box leaves out outlines, round corners and clipping, so this feels for the paint itself.
fn is_painted_at(tab: BrowserTab, selector: Str, x: F64, y: F64) -> Bool {
  tab.point_at(css(".screen"), x, y)
  tab.count(css("{selector}:hover")) == 1
}

fn expect_paint_to_fill_box(tab: BrowserTab, selector: Str) {
  for (inset, is_painted) in [(1.0, true), (-1.0, false)] {
    for is_left in [true, false] {
      box = drawn(tab, selector)
      x = if is_left { box.left + inset } else { box.right - inset }
      expect is_painted_at(tab, selector, x, box.top + 2.0) == is_painted
    }
  }
}

test "in a real browser, the paint of a slab and of the cursor ends where its box does" {
  tab = start()
  tab.resize(1920, 1080)
  expect_paint_to_fill_box(tab, ".cursor rect")
  expect_paint_to_fill_box(tab, ".next .word:nth-child(2) rect")
  expect_paint_to_fill_box(tab, "{helpers.line_at(1)} .word:nth-child(2) rect")
  jump_at(tab, slab_edges(tab, 1).0)
  expect_paint_to_fill_box(tab, ".read rect")
}

test "the cursor lands if it overlaps the slab that's drawn, and misses if it doesn't" {
  tab = start()
  word = next_words(tab)[1]
  (left, right) = slab_edges(tab, 1)
  reach = helpers.number(tab, ".cursor rect", "width") / 2.0
  overlap = each(1.0, 0.0)
  jump_at(tab, each(left - reach + overlap, right + reach - overlap))
  expect tab.texts(css(".read text")) == if overlap > 0.0 { [word] } else { [] }
}

test "a word that breaks the grammar is marked, and a spent one has no slab" {
  tab = start()
  wrong = land_on(tab, [:verb])
  right = land_on(tab, [:noun, :adjective])
  expect tab.texts(css(".read text")) == [wrong, right]
  expect tab.texts(css(".read.stumble text")) == [wrong]
  expect tab.count(css(".read rect")) == 1
}

test "a tap lands on a word, on a phone" {
  tab = start()
  tab.resize(390, 800)
  word = next_words(tab)[2]
  tab.finger_down(css(".screen"), helpers.slab_middle(tab, 2), next_line_y(tab))
  tab.finger_up()
  expect tab.count(css(".aim")) == 1
  wait(2s)
  expect tab.texts(css(".read text")) == [word] and tab.count(css(".aim")) == 0
}

test "a click just after a key starts or resumes a run lands on its word" {
  set_time_limit(2m)
  tab = open_tab("/")
  if each(some("p"), some("escape"), some("enter"), none) is some(resume) {
    helpers.press(tab, "Go live")
    tab.press("p")
    tab.press(resume)
  } else {
    tab.press("enter")
  }

  wait(150ms)
  word = tab.texts(css(".suggested text"))[0]
  position = next_words(tab).find(word) else panic("it's not on the line")
  jump_at(tab, helpers.slab_middle(tab, position))
  expect tab.texts(css(".read text, .bubble text")) == [word, word]
}

test "a double click on Go live or Back on air leaves nothing marked or said" {
  between_clicks = each(120ms, 150ms)
  tab = open_tab("/")
  for button in ["Go live", "Back on air"] {
    tab.hover(button)
    for _ in 0..2 {
      tab.pointer_down()
      tab.pointer_up()
      wait(between_clicks)
    }

    expect tab.is_visible("LIVE") and tab.count(css(".aim")) == 0
    wait(1s)
    expect tab.count(css(".read, .bubble")) == 0
    tab.press("p")
  }
}

type Gesture = enter | space | click | tap

// Whether a click or a tap that comes 0.12 s later marks a line. The line is far enough down that
// the cursor stays where it is.
fn is_answered_after(tab: BrowserTab, button: Str, gesture: Gesture, y: F64 = 600.0) -> Bool {
  match gesture {
    :enter | :space => tab.press_in(button, gesture.name)
    :click => tab.click(button)
    :tap => tab.tap(button)
  }

  wait(120ms)
  marks = tab.count(css(".aim"))
  if gesture is :space | :tap {
    tab.finger_down(css(".screen"), 320.0, y)
    tab.finger_up()
  } else {
    helpers.click_at(tab, 320.0, y)
  }

  expect tab.is_visible("LIVE")
  tab.count(css(".aim")) > marks
}

test "whichever button goes on air, the screen answers at once just if a key pressed it" {
  set_time_limit(3m)
  gesture = each(Gesture.all)
  is_key = gesture is :enter | :space
  tab = open_tab("/?bulletin={cactus_link}")
  expect is_answered_after(tab, "Make your own", gesture) == is_key
  tab.visit("/")
  expect is_answered_after(tab, "Go live", gesture) == is_key
  tab.press("p")
  expect is_answered_after(tab, "Back on air", gesture, y: 500.0) == is_key

  tab.visit("/?bulletin={cactus_link}")
  expect is_answered_after(tab, "Beat 4,800 viewers", gesture) == is_key
  for button in ["Try again", "Go live again"] {
    helpers.finish(tab)
    expect is_answered_after(tab, button, gesture) == is_key
  }
}

test "a key that resumes a run ends the wait that a click began" {
  tab = open_tab("/")
  tab.click("Go live")
  tab.press("p")
  expect is_answered_after(tab, "Back on air", :enter)
}

test "a right click doesn't aim" {
  tab = start()
  tab.point_at(css(".screen"), slab_edges(tab, 1).0, next_line_y(tab))
  tab.right_click(css(".screen"))
  wait(1s)
  expect helpers.offset(tab, ".cursor") == (320.0, 240.0)
}

test "a thread runs from each word to the next" {
  tab = start()
  var middles = List<Int>()
  for _ in 0..2 {
    (left, right) = slab_edges(tab, 1)
    middles.push(((left + right) / 2.0).to_int_clamped(0, 640))
    jump_at(tab, left)
  }

  path = tab.attribute(css(".trail"), "d") else ""
  expect path.starts_with("M{middles[0]} 356C") and path.ends_with(" {middles[1]} 408")
}

test "the top edge glows as the cursor nears it" {
  tab = start()
  expect tab.attribute(css(".alarm"), "opacity") == "20%"
  helpers.finish(tab)
  expect tab.attribute(css(".alarm"), "opacity") == "100%"
}

test "a word that's been read stays until it has scrolled off the top" {
  set_time_limit(2m)
  tab = start()
  words = [land_on(tab, [:verb]), land_on(tab, [:verb]), land_on(tab, [:verb])]

  // The first line runs from 324 to 356 pixels down the script, and the second starts at 408.
  expect test_tabs.becomes_true(20s, () => helpers.offset(tab, ".script").1 < -350.0)
  expect tab.texts(css(".read text")) == words
  expect test_tabs.becomes_true(20s, () => helpers.offset(tab, ".script").1 < -410.0)
  expect tab.texts(css(".read text")) == words[1..]
}
