import test_tabs { css, open_tab, wait }
import ./helpers { her_look }

with test_tabs

const address = "/?bulletin=pig-weds-sues-nasa-again-my"

test "a friend's link shows their bulletin, and she reads it from the top" {
  tab = open_tab(address)
  expect tab.texts(css(".stories p")) == ["PIG WEDS SUES NASA AGAIN.", "MY"]
  tab.click("Play it back")
  for word in ["PIG", "WEDS", "ER… SUES", "NASA", "AGAIN."] {
    expect test_tabs.becomes_true(2s, () => tab.texts(css(".bubble text")) == [word])
  }

  expect tab.texts(css(".headline")) == ["PIG WEDS SUES NASA AGAIN."]
  expect tab.texts(css(".inset text")) == ["🐷", "🚀"]
  wait(5s)
  expect tab.is_visible("Play it back")
}

test "the studio follows a playback, and goes off air again after it" {
  tab = open_tab("/?bulletin=19-pig-weds-nasa-again")
  tab.click("Play it back")
  expect test_tabs.becomes_true(2s, () => tab.texts(css(".bubble text")) == ["WEDS"])
  expect tab.texts(css(".lower-third > *, .lamp")) == ["BREAKING NEWS", "PIG WEDS", "REPLAY"]
  expect her_look(tab) == "The newsreader is calm"

  expect test_tabs.becomes_true(2s, () => tab.texts(css(".bubble text")) == ["AGAIN."])
  expect her_look(tab) == "The newsreader is pleased"
  wait(3s)
  expect tab.texts(css(".lamp")) == ["OFF AIR"] and her_look(tab) == "The newsreader is mortified"
}

test "the transcript and its copy stay whole while she's partway through reading it" {
  tab = open_tab(address)
  tab.click("Play it back")
  expect test_tabs.becomes_true(2s, () => tab.texts(css(".headline")) == ["PIG WEDS"])
  expect tab.texts(css(".stories p")) == ["PIG WEDS SUES NASA AGAIN.", "MY"]
  tab.click("Copy text")
  expect tab.copied() == "PIG WEDS SUES NASA AGAIN.\nMY"
}

test "Stop ends a playback, and so does going live" {
  tab = open_tab(address)
  tab.click("Play it back")
  tab.click(each("Stop", "Make your own"))
  wait(2s)
  expect tab.count(css(".bubble")) == 0
}
