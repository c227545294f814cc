// Links, and the bulletin that the page keeps in its address. rules/link.tests has a link's text.
import test_tabs { css, open_tab, wait }
import ./helpers { copy_link, damage_notice, figures, finish, follow, land_on, start }
import ./rules/helpers as rule_helpers { cactus_link, cow_link, squid_link, squid_route }

with test_tabs

const cactus = "/?bulletin={cactus_link}"

test "the link that's copied leads to the same transcript" {
  set_time_limit(2m)
  tab = start()
  words = helpers.tell_story(tab)
  finish(tab)
  tab.click("Copy link")
  (site, query) = (tab.copied() else "").cut('?')
  expect site.starts_with("http") and site.ends_with("/")
  friend = open_tab("/?{query else ""}", browser: "friend")
  expect friend.texts(css(".stories p")) == [words.join(" ")]
}

test "a finished run's link shows its words and its audience, to a friend and after a reload" {
  set_time_limit(2m)
  mine = "/?bulletin={squid_link}"
  tab = start()
  follow(tab, squid_route)
  finish(tab)
  expect tab.address() == mine and copy_link(tab) == mine

  friend = open_tab(mine, browser: "friend")
  tab.reload()
  for reader in [friend, tab] {
    expect reader.texts(css(".stories p")) == ["YOUR TIPSY SQUID JUGGLES BADGER ONLINE.", "SOCK"]
    expect figures(reader) == ["3,900", "–", "–"]
    expect reader.texts(css(".next-run button")) == ["Beat 3,900 viewers", "Make your own"]
    expect reader.texts(css("button.primary")) == ["Beat 3,900 viewers"]
    expect copy_link(reader) == mine
  }

  expect friend.count(css(".record")) == 0 and friend.stored(:local, "best audience") is none
  expect tab.texts(css(".record")) == ["Your record 3,900 viewers"]
}

test "a link opens among other parameters, and is copied on without them" {
  tab = open_tab("/?utm_source=chat&bulletin={cow_link}&fbclid=abc#top")
  expect tab.texts(css(".stories p")) == ["YOUR COW JUGGLES"]
    and tab.is_visible("Beat 1,900 viewers")
  expect copy_link(tab) == "/?bulletin={cow_link}"
}

test "an older link has no figures and no challenge, and neither has the one that's copied from it" {
  (older, copied, tally, story) = each(
    (
      "19-pig-weds-nasa-again",
      "19-pig-weds-nasa-again",
      "4 words · 1 story · 0 stumbles",
      "PIG WEDS NASA AGAIN.",
    ),
    (
      "giant-duck-sues-nasa-again",
      "26-giant-duck-sues-nasa-again",
      "5 words · 1 story · 0 stumbles",
      "GIANT DUCK SUES NASA AGAIN.",
    ),
  )
  for text in [older, copied] {
    tab = open_tab("/?bulletin={text}")
    expect tab.texts(css(".tally, .stories p")) == [tally, story]
    expect figures(tab) == ["–", "–", "–"] and tab.address() == "/?bulletin={text}"
    expect tab.texts(css(".sheet button"))
      == ["Play it back", "Copy text", "Copy link", "Make your own"]
    expect copy_link(tab) == "/?bulletin={copied}"
  }
}

test "a link with a word that's no longer dealt opens, plays back and is copied on" {
  set_time_limit(2m)
  (slugs, tally, story) = each(
    ("giant-duck-sues-nasa-again", "5 words · 1 story · 0 stumbles", "GIANT DUCK SUES NASA AGAIN."),
    ("royal-weds-duck-again", "4 words · 0 stories · 2 stumbles", "ROYAL WEDS DUCK AGAIN."),
  )
  tab = open_tab("/?bulletin={slugs}")
  expect tab.texts(css(".tally, .stories p")) == [tally, story]
  tab.click("Play it back")
  expect test_tabs.becomes_true(2s, () => tab.texts(css(".bubble text")) == [story.cut(' ').0])

  friend = open_tab(copy_link(tab), browser: "friend")
  expect friend.texts(css(".tally, .stories p")) == [tally, story]
}

test "a run that starts from a link keeps none of its words" {
  tab = open_tab("/?bulletin=pig-weds-sues-nasa-again-my")
  tab.click("Make your own")
  finish(tab)
  expect tab.count(css(".stories p")) == 0 and not tab.address().contains("bulletin")
}

test "a damaged link says so, and the game can still be played" {
  tab = open_tab("/?bulletin=pig-weds-nas")
  expect tab.is_visible(damage_notice)
  expect tab.is_visible("Go live")
}

test "an empty bulletin is a damaged link, and an address with no bulletin isn't" {
  (query, is_damaged) = each(("?bulletin=", true), ("?utm_source=chat", false))
  tab = open_tab("/{query}")
  expect tab.is_visible("Go live") and tab.is_visible(damage_notice) == is_damaged
}

test "a copied link that's cut short shows no bulletin, and says that it's damaged" {
  set_time_limit(2m)
  link = copy_link(open_tab("/?bulletin=pig-weds-nasa-again"))
  friend = open_tab(link, browser: "friend")
  expect friend.texts(css(".tally, .stories p"))
    == ["4 words · 1 story · 0 stumbles", "PIG WEDS NASA AGAIN."]

  for size in reverse 1..link.size {
    friend.visit(link[..size])
    expect friend.texts(css(".stories p")) == [] and friend.is_visible("Go live")
    if size > "/?bulletin=".size { expect friend.is_visible(damage_notice) }
  }
}

test "a challenge that's cut at any length shows no bulletin" {
  set_time_limit(2m)
  tab = open_tab(cactus)
  for size in reverse 1..cactus.size {
    tab.visit(cactus[..size])
    expect tab.count(css(".sheet")) == 0 and tab.is_visible("Go live")
    if size > "/?bulletin=".size { expect tab.is_visible(damage_notice) }
  }
}

test "a link with a word that isn't on its line is damaged" {
  tab = open_tab(cactus.replace("bans", "buys"))
  expect tab.count(css(".sheet")) == 0 and tab.is_visible(damage_notice)
}

test "the address that a run ends at gives its whole bulletin, or none" {
  set_time_limit(2m)
  tab = start()
  first = helpers.tell_story(tab)
  second = [land_on(tab, [:verb])] + helpers.tell_story(tab)
  finish(tab)
  sheet = [
    "{first.size + second.size} words · 2 stories · 1 stumble",
    first.join(" "),
    second.join(" "),
  ]
  expect tab.texts(css(".tally, .stories p")) == sheet
  tab.reload()
  expect tab.texts(css(".tally, .stories p")) == sheet

  // It's cut inside its last word, and then just before that word.
  whole = tab.address()
  for size in [whole.size - 1, whole.find_last('-') else panic("it has just one word")] {
    tab.visit(whole[..size])
    expect tab.count(css(".stories")) == 0
      and tab.is_visible("Go live")
      and tab.is_visible(damage_notice)
  }
}

test "a reload doesn't throw the transcript away" {
  set_time_limit(2m)
  tab = start()
  word = land_on(tab, [:verb])
  finish(tab)
  tab.reload()
  expect tab.texts(css(".stories p")) == [word]
}

type Mishap = reload | leave_and_return | hide | read_help | play_back | escape

test "from the end of a run, only going live loses its bulletin" {
  set_time_limit(2m)
  (address, first) = each(
    ("/", Mishap.read_help),
    ("/?bulletin=damaged", Mishap.leave_and_return),
    ("/?bulletin=pig-weds-nasa-again", Mishap.reload),
  )
  tab = open_tab(address)
  tab.set_frame_rate(10)
  tab.click(css("button.primary"))
  wait(400ms)
  words = "{land_on(tab, [:verb])} {land_on(tab, [:noun, :adjective])}"
  helpers.go_off_air(tab)

  // The first of these comes while the test card is up.
  for turn in 0..Mishap.all.size {
    mishap = Mishap.all[(Int(first) + turn) % Mishap.all.size]
    match mishap {
      :reload => tab.reload()
      :leave_and_return => {
        tab.visit("/?elsewhere")
        tab.back()
      }
      :hide => {
        tab.hide()
        tab.show()
      }
      :read_help => {
        tab.click("How to play")
        tab.click("Got it")
      }
      :play_back => tab.click("Play it back")
      :escape => tab.press("escape")
    }

    wait(2s)
    expect tab.texts(css(".stories p")) == [words]
  }

  tab.click("Make your own")
  tab.reload()
  expect tab.is_visible("Go live")
}
