// Plays the page as a person would, by reading the words on the screen.
import test_tabs { BrowserTab, css, open_tab, wait }
import ./rules/grammar { Part }
import ./rules/lexicon

// These are in the screen's pixels. They aren't taken from the rules, so that a slip there shows.
pub const cell_width = 16.0
const slab_height = 32.0
pub const line_spacing = 84.0

pub const damage_notice = "That link’s bulletin is damaged, so she can’t read it."

pub fn start() -> BrowserTab {
  tab = open_tab("/")
  press(tab, "Go live")
  tab
}

// Presses a button that starts a run, and waits until the screen takes clicks.
pub fn press(tab: BrowserTab, button: Str) {
  tab.set_frame_rate(20)
  tab.click(button)
  wait(400ms)
}

pub fn take_challenge(address: Str, browser: Str = "tab") -> BrowserTab {
  tab = open_tab(address, browser: browser)
  press(tab, css("button.primary", showing: "Beat"))
  tab
}

pub fn number(tab: BrowserTab, selector: Str, name: Str) -> F64 {
  tab.attribute(css(selector), name)?.to_float() else panic("that isn't a number")
}

// Reads a transform of the form "translate(X Y)".
pub fn offset(tab: BrowserTab, selector: Str) -> (F64, F64) {
  transform = tab.attribute(css(selector), "transform") else panic("it has no transform")
  inside = transform.replace("translate(", "").replace(")", "")
  numbers = inside.words().list().filter_map(text => text.to_float())
  (numbers[0], numbers[1])
}

pub fn next_words(tab: BrowserTab) -> List<Text> { tab.texts(css(".next .word text")) }

// The selector for the line that's this many below the next one.
pub fn line_at(row: Int) -> Text { ".line.next" + " + .line".repeat(row) }

// The left and right edges of a slab on the next line or a later one, as they're drawn.
pub fn slab_edges(tab: BrowserTab, position: Int, row: Int = 0) -> (F64, F64) {
  slab = "{line_at(row)} .word:nth-child({position + 1}) rect"
  left = number(tab, slab, "x")
  (left, left + number(tab, slab, "width"))
}

pub fn slab_middle(tab: BrowserTab, position: Int, row: Int = 0) -> F64 {
  (left, right) = slab_edges(tab, position, row: row)
  (left + right) / 2.0
}

// A gap is at least two cells wide, so the cursor falls through it here.
pub fn gap_after(tab: BrowserTab, position: Int, row: Int = 0) -> F64 {
  slab_edges(tab, position, row: row).1 + cell_width
}

// How far down the screen the middle of the next line is.
pub fn next_line_y(tab: BrowserTab) -> F64 {
  offset(tab, ".line.next").1 + offset(tab, ".script").1 + slab_height / 2.0
}

pub fn click_at(tab: BrowserTab, x: F64, y: F64, on: Str = ".screen") {
  tab.point_at(css(on), x, y)
  tab.pointer_down()
  tab.pointer_up()
}

// Clicks the next line at `x`, and waits until the cursor has reached that line.
pub fn jump_at(tab: BrowserTab, x: F64) {
  before = offset(tab, ".line.next")
  click_at(tab, x, next_line_y(tab))
  expect test_tabs.becomes_true(3s, () => offset(tab, ".line.next") != before)
}

// Lands on a word of the first of these parts that the next line has, and gives its text.
pub fn land_on(tab: BrowserTab, parts: [Part]) -> Text {
  words = next_words(tab)
  for part in parts {
    position = words.find_where(text => part_of(text) == part) else continue
    jump_at(tab, slab_middle(tab, position))
    return words[position]
  }

  panic("the line has no such word")
}

pub fn part_of(text: Str) -> Part { lexicon.look_up(text)?.part else panic("that isn't a word") }

// Lands on a noun or a name, after as many adjectives as it takes to come to one.
pub fn name_something(tab: BrowserTab) -> List<Text> {
  var words = List<Text>()
  loop {
    word = land_on(tab, [:noun, :proper_name, :adjective])
    words.push(word)
    if part_of(word) != :adjective { return words }
  }
}

// Plays the shortest story that it can without a stumble, and gives its words.
pub fn tell_story(tab: BrowserTab) -> List<Text> {
  var words = name_something(tab)
  words.push(land_on(tab, [:verb]))
  loop {
    words.append(name_something(tab))
    joint = land_on(tab, [:ending, :preposition, :conjunction])
    words.push(joint)
    if part_of(joint) == :ending { return words }
    if part_of(joint) == :conjunction { return words + tell_story(tab) }
  }
}

// Lets the cursor be carried off the top, and stops as the test card comes up.
pub fn go_off_air(tab: BrowserTab) {
  tab.set_frame_rate(10)
  expect test_tabs.becomes_true(30s, () => tab.is_visible("OFF AIR"))
}

// Lets the cursor be carried off the top, and waits for the transcript.
pub fn finish(tab: BrowserTab) {
  tab.set_frame_rate(10)
  expect test_tabs.becomes_true(30s, () => tab.is_visible("Tonight’s bulletin"))
}

// The part of the copied link that follows the site's name.
pub fn copy_link(tab: BrowserTab) -> Text {
  tab.click("Copy link")
  link = tab.copied() else panic("nothing was copied")
  link[link.find_last('/') else panic("that isn't a link")..]
}

pub fn figures(tab: BrowserTab) -> List<Text> { tab.texts(css(".gauges dd")) }

// Clicks a word on the line that's this many below the next one, or its first gap for a "_".
fn aim_at(tab: BrowserTab, text: Str, row: Int) {
  x = if text == "_" {
    gap_after(tab, 0, row: row)
  } else {
    words = tab.texts(css("{line_at(row)} .word text"))
    slab_middle(tab, words.find(text) else panic("it isn't on the line"), row: row)
  }

  click_at(tab, x, next_line_y(tab) + line_spacing * F64(row))
}

// Lands on each of these words in turn, and gives what `look` finds as each line is reached. A "_"
// is a fall through a gap, which leaves no time to aim, so the line after it is marked beforehand.
pub fn follow_and_read(tab: BrowserTab, route: Str, look: fn() -> Text) -> List<Text> {
  moves = route.words().list()
  var readings = List<Text>()
  for i, text in moves {
    before = offset(tab, ".line.next")
    if i == 0 or moves[i - 1] != "_" { aim_at(tab, text, 0) }
    if text == "_" and moves.get(i + 1) is some(after) { aim_at(tab, after, 1) }
    expect test_tabs.becomes_true(3s, () => offset(tab, ".line.next") != before)
    expect offset(tab, ".line.next").1 == before.1 + line_spacing
    readings.push(look())
  }

  readings
}

pub fn follow(tab: BrowserTab, route: Str) { _ = follow_and_read(tab, route, () => "") }

// `overhang` is how many pixels the inner box may stand out at the bottom.
pub fn lies_within(tab: BrowserTab, inner: Str, outer: Str, overhang: F64 = 0.0) -> Bool {
  (small, large) = (tab.bounding_box(css(inner)), tab.bounding_box(css(outer)))
  large.x <= small.x
    and small.x + small.width <= large.x + large.width
    and large.y <= small.y
    and small.y + small.height <= large.y + large.height + overhang
}

// A phone's browser takes some of its screen, and a zoom of 400% leaves a laptop 320 by 256. The
// check is given the window's height.
pub fn in_small_windows(tab: BrowserTab, check: fn(Int)) {
  for width in [320, 375, 480, 568, 844] {
    for height in [256, 330, 454, 548, 700] {
      tab.resize(width, height)
      for part in ["html", "main > header", ".gauges"] {
        expect not tab.overflows_horizontally(css(part))
      }

      expect lies_within(tab, ".prompter", ".page") and lies_within(tab, ".headline", ".studio")
      check(height)
    }
  }
}

pub fn her_look(tab: BrowserTab) -> Text { tab.name_of(css(".studio svg")) }

// How far the script rises in this time, in thousandths of a pixel.
pub fn rise_in(tab: BrowserTab, time: Duration) -> Int {
  before = offset(tab, ".script").1
  wait(time)
  ((before - offset(tab, ".script").1) * 1000.0).round().to_int() else panic("that isn't a number")
}
