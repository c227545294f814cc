import test_tabs { css, wait }
import ./helpers { her_look, land_on, start }

with test_tabs

test "she says the word that's landed on, and then falls silent" {
  tab = start()
  word = land_on(tab, [:noun, :adjective])
  expect tab.texts(css(".bubble text")) == [word] and her_look(tab) == "The newsreader is calm"
  wait(2s)
  expect tab.count(css(".bubble")) == 0 and tab.count(css(".stray")) == 0
}

test "she stumbles over a wrong word, and her hair suffers" {
  tab = start()
  word = land_on(tab, [:verb])
  expect tab.texts(css(".bubble text")) == ["ER… {word}"]
  expect her_look(tab) == "The newsreader is stumbling" and tab.count(css(".stray")) == 1
}

test "she loses her nerve as the cursor rises" {
  tab = start()
  wait(5s)
  expect her_look(tab) == "The newsreader is worried" and tab.is_visible("LIVE")
  wait(3s)
  expect her_look(tab) == "The newsreader is panicked"
  wait(3s)
  expect her_look(tab) == "The newsreader is mortified" and tab.is_visible("OFF AIR")
}
