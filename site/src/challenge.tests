import test_tabs { css, open_tab }
import ./helpers { copy_link, figures, finish, follow }
import ./rules/helpers as rule_helpers { cactus_link, cactus_route }

with test_tabs

const address = "/?bulletin={cactus_link}"
const stories: List<Text> = ["CACTUS BANS WIZARD BUT SNAIL SUES SOCK OVERNIGHT.", "SCIENTIST"]
const damaged = "That link’s bulletin is damaged, so she can’t read it."

test "a finished run's link shows its words and its audience, to a friend and after a reload" {
  set_time_limit(2m)
  tab = helpers.start()
  follow(tab, cactus_route)
  finish(tab)
  expect tab.address() == address and copy_link(tab) == address

  friend = open_tab(address, browser: "friend")
  tab.reload()
  for reader in [friend, tab] {
    expect reader.texts(css(".stories p")) == stories and figures(reader) == ["4,800", "–", "–"]
    expect copy_link(reader) == address
  }

  expect friend.count(css(".record")) == 0 and friend.stored(:local, "best audience") is none
  expect tab.texts(css(".record")) == ["Your record 4,800 viewers"]
}

test "a challenge that's cut at any length shows no bulletin" {
  set_time_limit(2m)
  tab = open_tab(address)
  for size in reverse 1..address.size {
    tab.visit(address[..size])
    expect tab.count(css(".sheet")) == 0 and tab.is_visible("Go live")
    if size > "/?bulletin=".size { expect tab.is_visible(damaged) }
  }
}

test "a link with a word that isn't on its line is damaged" {
  tab = open_tab(address.replace("bans", "buys"))
  expect tab.count(css(".sheet")) == 0 and tab.is_visible(damaged)
}

test "an older link has no figures and no challenge, and neither has the one that's copied from it" {
  (older, copied, tally, story) = each(
    (
      "19-pig-weds-nasa-again",
      "19-pig-weds-nasa-again",
      "4 words · 1 story · 0 stumbles",
      "PIG WEDS NASA AGAIN.",
    ),
    (
      "giant-duck-sues-nasa-again",
      "26-giant-duck-sues-nasa-again",
      "5 words · 1 story · 0 stumbles",
      "GIANT DUCK SUES NASA AGAIN.",
    ),
  )
  for text in [older, copied] {
    tab = open_tab("/?bulletin={text}")
    expect tab.texts(css(".tally, .stories p")) == [tally, story]
    expect figures(tab) == ["–", "–", "–"] and tab.address() == "/?bulletin={text}"
    expect tab.texts(css(".sheet button"))
      == ["Play it back", "Copy text", "Copy link", "Make your own"]
    expect copy_link(tab) == "/?bulletin={copied}"
  }
}
