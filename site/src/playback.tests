import test_tabs { css, open_tab, wait }
import ./helpers { copy_link, damage_notice }

with test_tabs

const address = "/?bulletin=pig-weds-sues-nasa-again-my"

test "a friend's link shows their bulletin, and she reads it from the top" {
  tab = open_tab(address)
  expect tab.texts(css(".stories p")) == ["PIG WEDS SUES NASA AGAIN.", "MY"]
  tab.click("Play it back")
  for word in ["PIG", "WEDS", "ER… SUES", "NASA", "AGAIN."] {
    expect test_tabs.becomes_true(2s, () => tab.texts(css(".bubble text")) == [word])
  }

  expect tab.texts(css(".headline")) == ["PIG WEDS SUES NASA AGAIN."]
  expect tab.texts(css(".inset text")) == ["🐷", "🚀"]
  wait(5s)
  expect tab.is_visible("Play it back")
}

test "the transcript and its copy stay whole while she's partway through reading it" {
  tab = open_tab(address)
  tab.click("Play it back")
  expect test_tabs.becomes_true(2s, () => tab.texts(css(".headline")) == ["PIG WEDS"])
  expect tab.texts(css(".stories p")) == ["PIG WEDS SUES NASA AGAIN.", "MY"]
  tab.click("Copy text")
  expect tab.copied() == "PIG WEDS SUES NASA AGAIN.\nMY"
}

test "Stop ends a playback, and so does going live" {
  tab = open_tab(address)
  tab.click("Play it back")
  tab.click(each("Stop", "Make your own"))
  wait(2s)
  expect tab.count(css(".bubble")) == 0
}

test "a run that starts from a link keeps none of its words" {
  tab = open_tab(address)
  tab.click("Make your own")
  helpers.finish(tab)
  expect tab.count(css(".stories p")) == 0 and not tab.address().contains("bulletin")
}

test "the link that's copied leads to the same transcript" {
  set_time_limit(2m)
  tab = helpers.start()
  words = helpers.tell_story(tab)
  helpers.finish(tab)
  tab.click("Copy link")
  (site, query) = (tab.copied() else "").cut('?')
  expect site.starts_with("http") and site.ends_with("/")
  friend = open_tab("/?{query else ""}", browser: "friend")
  expect friend.texts(css(".stories p")) == [words.join(" ")]
}

test "a damaged link says so, and the game can still be played" {
  tab = open_tab("/?bulletin=pig-weds-nas")
  expect tab.is_visible(damage_notice)
  expect tab.is_visible("Go live")
}

test "a copied link that's cut short shows no bulletin, and says that it's damaged" {
  set_time_limit(2m)
  link = copy_link(open_tab("/?bulletin=pig-weds-nasa-again"))
  friend = open_tab(link, browser: "friend")
  expect friend.texts(css(".tally, .stories p"))
    == ["4 words · 1 story · 0 stumbles", "PIG WEDS NASA AGAIN."]

  for size in reverse 1..link.size {
    friend.visit(link[..size])
    expect friend.texts(css(".stories p")) == [] and friend.is_visible("Go live")
    if size > "/?bulletin=".size { expect friend.is_visible(damage_notice) }
  }
}

test "the address that a run ends at gives its whole bulletin, or none" {
  set_time_limit(2m)
  tab = helpers.start()
  first = helpers.tell_story(tab)
  second = [helpers.land_on(tab, [:verb])] + helpers.tell_story(tab)
  helpers.finish(tab)
  sheet = [
    "{first.size + second.size} words · 2 stories · 1 stumble",
    first.join(" "),
    second.join(" "),
  ]
  expect tab.texts(css(".tally, .stories p")) == sheet
  tab.reload()
  expect tab.texts(css(".tally, .stories p")) == sheet

  // It's cut inside its last word, and then just before that word.
  whole = tab.address()
  for size in [whole.size - 1, whole.find_last('-') else panic("it has just one word")] {
    tab.visit(whole[..size])
    expect tab.count(css(".stories")) == 0
      and tab.is_visible("Go live")
      and tab.is_visible(damage_notice)
  }
}

test "a link with a word that's no longer dealt opens, plays back and is copied on" {
  set_time_limit(2m)
  (slugs, tally, story) = each(
    ("giant-duck-sues-nasa-again", "5 words · 1 story · 0 stumbles", "GIANT DUCK SUES NASA AGAIN."),
    ("royal-weds-duck-again", "4 words · 0 stories · 2 stumbles", "ROYAL WEDS DUCK AGAIN."),
  )
  tab = open_tab("/?bulletin={slugs}")
  expect tab.texts(css(".tally, .stories p")) == [tally, story]
  tab.click("Play it back")
  expect test_tabs.becomes_true(2s, () => tab.texts(css(".bubble text")) == [story.cut(' ').0])

  friend = open_tab(copy_link(tab), browser: "friend")
  expect friend.texts(css(".tally, .stories p")) == [tally, story]
}
