import test_tabs { css, open_tab, wait }
import ./helpers { jump_at, land_on, next_line_y, next_words, slab_edges, start }

with test_tabs

test "the script holds still until the player goes live" {
  tab = open_tab("/")
  at_rest = tab.attribute(css(".script"), "transform")
  wait(5s)
  expect tab.attribute(css(".script"), "transform") == at_rest
  tab.click("Go live")
  wait(3s)
  expect tab.attribute(css(".script"), "transform") != at_rest
}

test "in a real browser, each word is as wide as its slab, at a cell for each letter" {
  tab = open_tab("/")
  tab.resize(each(1280, 390), 800)
  tab.click("Go live")
  cell = tab.bounding_box(css(".screen")).width / 40.0
  slabs = tab.bounding_boxes(css(".word rect"))
  letters = tab.bounding_boxes(css(".word text"))
  words = tab.texts(css(".word text"))
  expect words.size > 20
  for i, word in words {
    expect (slabs[i].width - cell * F64(word.size)).abs() < 0.1
    expect (letters[i].x - slabs[i].x).abs() < 1.0
    expect (letters[i].width - slabs[i].width).abs() < 1.0
  }
}

test "the cursor lands if it overlaps the slab that's drawn, and misses if it doesn't" {
  tab = start()
  word = next_words(tab)[1]
  (left, right) = slab_edges(tab, 1)
  reach = helpers.number(tab, ".cursor rect", "width") / 2.0
  overlap = each(1.0, 0.0)
  jump_at(tab, each(left - reach + overlap, right + reach - overlap))
  expect tab.texts(css(".read text")) == if overlap > 0.0 { [word] } else { [] }
}

test "a word that breaks the grammar is marked, and a spent one has no slab" {
  tab = start()
  wrong = land_on(tab, [:verb])
  right = land_on(tab, [:noun, :adjective])
  expect tab.texts(css(".read text")) == [wrong, right]
  expect tab.texts(css(".read.stumble text")) == [wrong]
  expect tab.count(css(".read rect")) == 1
}

test "a tap lands on a word, on a phone" {
  tab = start()
  tab.resize(390, 800)
  word = next_words(tab)[2]
  (left, right) = slab_edges(tab, 2)
  tab.finger_down(css(".screen"), (left + right) / 2.0, next_line_y(tab))
  tab.finger_up()
  expect tab.count(css(".aim")) == 1
  wait(2s)
  expect tab.texts(css(".read text")) == [word] and tab.count(css(".aim")) == 0
}

test "a double click on Go live doesn't aim at the word that's under the button" {
  tab = open_tab("/")
  tab.hover("Go live")
  for _ in 0..2 {
    tab.pointer_down()
    tab.pointer_up()
    wait(150ms)
  }

  expect tab.is_visible("LIVE") and tab.count(css(".aim")) == 0
}

test "a thread runs from each word to the next" {
  tab = start()
  var middles = List<Int>()
  for _ in 0..2 {
    (left, right) = slab_edges(tab, 1)
    middles.push(((left + right) / 2.0).to_int_clamped(0, 640))
    jump_at(tab, left)
  }

  path = tab.attribute(css(".trail"), "d") else ""
  expect path.starts_with("M{middles[0]} 356C") and path.ends_with(" {middles[1]} 408")
}

test "the top edge glows as the cursor nears it" {
  tab = start()
  expect tab.attribute(css(".alarm"), "opacity") == "20%"
  helpers.finish(tab)
  expect tab.attribute(css(".alarm"), "opacity") == "100%"
}

test "a word that's been read stays until it has scrolled off the top" {
  set_time_limit(2m)
  tab = start()
  words = [land_on(tab, [:verb]), land_on(tab, [:verb]), land_on(tab, [:verb])]

  // The first line runs from 324 to 356 pixels down the script, and the second starts at 408.
  expect test_tabs.becomes_true(20s, () => helpers.offset(tab, ".script").1 < -350.0)
  expect tab.texts(css(".read text")) == words
  expect test_tabs.becomes_true(20s, () => helpers.offset(tab, ".script").1 < -410.0)
  expect tab.texts(css(".read text")) == words[1..]
}
