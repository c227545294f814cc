// The editions of the words, as a player meets them.
import test_tabs { css, open_tab }
import ./helpers { copy_link, figures, finish, follow, press }
import ./rules/helpers as rule_helpers { cactus_link, cactus_stories }

with test_tabs

const cactus = "/?bulletin={cactus_link}"

test "the second edition's words are green, said, captioned, pictured, copied and linked like any other" {
  set_time_limit(3m)
  first = "YOUR TIPSY SQUID JUGGLES BADGER ONLINE."
  second = "DRACULA SUES HOLLYWOOD IF TINY SMUG DENTIST REPLACES DOUGHNUT"
  tab = helpers.start()
  greens = helpers.follow_and_read(tab, first, () => tab.texts(css(".suggested text")).join(" "))
  expect greens[2] == "JUGGLES"

  follow(tab, second)
  expect tab.texts(css(".bubble text")) == ["DOUGHNUT"]
  expect tab.texts(css(".headline"))[0].ends_with("DENTIST REPLACES DOUGHNUT")
  expect tab.texts(css(".inset text")) == ["🎬", "🦷", "🍩"]

  follow(tab, "NASA SIDEWAYS.")
  finish(tab)
  tab.click("Copy text")
  expect tab.copied() == "{first}\n{second} NASA SIDEWAYS."
  friend = open_tab(copy_link(tab), browser: "friend")
  for reader in [tab, friend] {
    expect reader.texts(css(".stories p")) == [first, "{second} NASA SIDEWAYS."]
    expect figures(reader)[0] == "12,600"
  }
}

test "a link of the first edition still shows its words and its audience, and is copied on as it is" {
  tab = open_tab(cactus)
  expect tab.texts(css(".stories p")) == cactus_stories
  expect figures(tab) == ["4,800", "–", "–"]
  expect tab.texts(css(".next-run button")) == ["Beat 4,800 viewers", "Make your own"]
  expect copy_link(tab) == cactus
}

// This was sent while going live still dealt TODDLER.
test "a challenge with TODDLER keeps its bulletin, its audience and its script, and so does the reply" {
  set_time_limit(2m)
  sent = "/?bulletin=35-808-scientist-kidnaps-toddler-twice"
  tab = open_tab(sent)
  expect tab.texts(css(".stories p")) == ["SCIENTIST KIDNAPS TODDLER TWICE."]
  expect tab.texts(css(".inset text")) == ["🔬", "👶"] and copy_link(tab) == sent

  for button in ["Beat 1,500 viewers", "Try again"] {
    press(tab, button)
    expect tab.address() == sent
    follow(tab, "DAMP TEXAS REPLACES")
    expect tab.texts(css(".passed text")) == ["SCIENTIST", "KIDNAPS", "TODDLER"]
    finish(tab)
  }

  reply = copy_link(tab)
  expect reply == "/?bulletin=23-808-damp-texas-replaces"
  expect open_tab(reply, browser: "friend").is_visible("Beat 1,600 viewers")
}

test "the fresh script that follows a link of the first edition is of the second" {
  set_time_limit(2m)
  tab = open_tab(cactus)
  press(tab, "Make your own")
  _ = helpers.land_on(tab, [:verb])
  finish(tab)
  expect copy_link(tab).contains("v2-")
}
