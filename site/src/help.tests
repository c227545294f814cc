import test_tabs { css, open_tab }
import ./rules/helpers { bulletin_of }

test "each example is a whole sentence, in the game's own words and grammar" with test_tabs {
  tab = open_tab("/")
  tab.click("How to play")
  examples = tab.texts(css(".help dd"))
  expect examples.size == 3
  for example in examples {
    expect bulletin_of(example).stumbles() == 0 and bulletin_of(example).finished_stories() == 1
  }
}

test "the help explains challenges" with test_tabs {
  tab = open_tab("/")
  tab.click("How to play")
  expect tab.is_visible("Challenges") and tab.has_text(css(".help"), "on the same script")
}
