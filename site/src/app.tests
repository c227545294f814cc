import test_tabs { css, open_tab, wait }

with test_tabs

test "the script holds still until the player goes live" {
  tab = open_tab("/")
  at_rest = tab.attribute(css(".script"), "transform")
  wait(5s)
  expect tab.attribute(css(".script"), "transform") == at_rest
  tab.click("Go live")
  wait(3s)
  expect tab.attribute(css(".script"), "transform") != at_rest
}

test "in a real browser, each word is as wide as its slab, at a cell for each letter" {
  tab = open_tab("/")
  tab.resize(each(1280, 390), 800)
  tab.click("Go live")
  cell = tab.bounding_box(css(".screen")).width / 40.0
  slabs = tab.bounding_boxes(css(".word rect"))
  letters = tab.bounding_boxes(css(".word text"))
  words = tab.texts(css(".word text"))
  expect words.size > 20
  for i, word in words {
    expect (slabs[i].width - cell * F64(word.size)).abs() < 0.1
    expect (letters[i].x - slabs[i].x).abs() < 1.0
    expect (letters[i].width - slabs[i].width).abs() < 1.0
  }
}
