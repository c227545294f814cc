import test_tabs { css }
import ./helpers { land_on, name_something, start, tell_story }
import ./rules/lexicon

with test_tabs

test "the headline follows the story, and the ticker keeps those that are finished" {
  set_time_limit(2m)
  tab = start()
  expect tab.texts(css(".headline")) == ["WHATEVER YOU LAND ON"]
  first = tell_story(tab).join(" ")
  expect tab.texts(css(".headline")) == [first]

  second = tell_story(tab).join(" ")
  wrong = land_on(tab, [:verb])
  expect tab.texts(css(".headline")) == [wrong] and tab.texts(css(".headline mark")) == [wrong]
  expect tab.texts(css(".ticker span")) == [second, first]
}

test "the picture behind her is of what she has named" {
  tab = start()
  expect tab.count(css(".inset text")) == 0
  pictures = name_something(tab).filter_map(text => lexicon.look_up(text)?.picture)
  expect tab.texts(css(".inset text")) == [pictures.join("")]
}

test "a long story's headline and pictures are of its end, and the ticker has all of it" {
  story = "SUSPICIOUS WEATHERMAN HYPNOTISES HOLLYWOOD WHENEVER PIG WEDS NASA AGAIN."
  link = "71-suspicious-weatherman-hypnotises-hollywood-whenever-pig-weds-nasa-again"
  tab = test_tabs.open_tab("/?bulletin={link}")
  expect tab.texts(css(".headline")) == ["… HYPNOTISES HOLLYWOOD WHENEVER PIG WEDS NASA AGAIN."]
  expect tab.texts(css(".inset text")) == ["🎬", "🐷", "🚀"]
  expect tab.texts(css(".ticker span, .stories p")) == [story, story]
}
