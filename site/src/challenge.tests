import test_tabs { BrowserTab, css, open_tab, wait }
import ./helpers { copy_link, figures, finish, follow, press, take_challenge }
import ./rules/helpers as rule_helpers {
  cactus_link, cactus_route, cactus_stories, cow_link, squid_link,
}

with test_tabs

const address = "/?bulletin={cactus_link}"

// Each word of the lines to come, and where it is.
fn script_of(tab: BrowserTab) -> List<Text> {
  var placed = List<Text>()
  for row in 0..tab.count(css(".line")) {
    line = helpers.line_at(row)
    for i, word in tab.texts(css("{line} text")) {
      left = helpers.slab_edges(tab, i, row: row).0
      placed.push("{word} {left} {helpers.offset(tab, line).1}")
    }
  }

  placed
}

test "a challenge has the rival's script, however it's played, and past where the rival stopped" {
  set_time_limit(2m)
  first = helpers.start()
  opening = script_of(first)
  follow(first, "MAYOR INFLATES")
  later = script_of(first)
  finish(first)

  friend = take_challenge(copy_link(first), browser: "friend")
  friend.resize(390, 700)
  expect script_of(friend) == opening
  follow(friend, "_ ALTHOUGH")
  expect script_of(friend) == later
}

test "the same play gives the same run, with a rival or without" {
  set_time_limit(2m)
  var runs = List<List<Text>>()
  for has_rival in [false, true] {
    tab = if has_rival {
      take_challenge("/?bulletin={squid_link}", browser: "friend")
    } else {
      helpers.start()
    }

    var seen = helpers.follow_and_read(tab, "SANTA INFLATES _ JUGGLES BADGER", () => {
      "{figures(tab)[..2].join(" ")} {tab.texts(css(".suggested text")).join(" ")}"
    })

    finish(tab)
    seen.append(tab.texts(css(".tally, .record, .stories > p")))
    runs.push(seen + [copy_link(tab)])
  }

  expect runs[0] == runs[1]
}

test "the address has the rival's link during a challenge, and mine once I've a bulletin" {
  set_time_limit(2m)
  tab = take_challenge(address)
  follow(tab, "ZEUS")
  expect tab.address() == address
  finish(tab)
  expect tab.address() == "/?bulletin=14-330359800-zeus"
  expect tab.texts(css(".next-run button")) == ["Try again", "Go live again"]

  press(tab, "Try again")
  expect tab.address() == address and figures(tab) == ["0", "×1", "1.0", "4,800", "Level"]
  follow(tab, "CACTUS")
  tab.reload()
  expect tab.texts(css(".stories p")) == cactus_stories and tab.is_visible("Beat 4,800 viewers")
}

test "a challenge with no words can be tried again, and a reload shows the rival's bulletin" {
  set_time_limit(2m)
  tab = take_challenge(address)
  finish(tab)
  expect tab.is_visible("You lost by 4,800 viewers")
    and tab.texts(css(".theirs p")) == cactus_stories
  expect tab.is_visible("Try again") and tab.is_disabled("Copy link")
  expect tab.count(css(".record")) == 0
  tab.reload()
  expect tab.texts(css(".stories p")) == cactus_stories and tab.is_visible("Beat 4,800 viewers")
}

test "a pause keeps the challenge" {
  tab = take_challenge(address)
  opening = script_of(tab)
  tab.press("p")
  press(tab, "Back on air")
  expect script_of(tab) == opening and tab.address() == address
}

test "Make your own and Go live again deal a fresh script, with no rival" {
  set_time_limit(2m)
  button = each("Make your own", "Go live again")
  tab = open_tab(address)
  if button == "Go live again" {
    press(tab, "Beat 4,800 viewers")
    finish(tab)
  }

  press(tab, button)
  expect helpers.next_words(tab) != ["BIGFOOT", "OUTWITS", "CACTUS", "ZEUS", "INDOORS."]
  expect not tab.address().contains("bulletin")
  finish(tab)
  expect tab.texts(css(".next-run button")) == ["Go live again"]
  expect tab.count(css(".verdict, .theirs")) == 0
}

test "taking a challenge ends a playback" {
  tab = open_tab(address)
  tab.click("Play it back")
  tab.click("Beat 4,800 viewers")
  wait(2s)
  expect tab.count(css(".bubble")) == 0 and tab.is_visible("WHATEVER YOU LAND ON")
}

test "the result has both bulletins, and all else on its sheet is of my run alone" {
  set_time_limit(2m)
  mine = "ZEUS BANS NASA SOGGY MAYBE?"
  tab = take_challenge(address)
  tab.resize(390, 700)
  follow(tab, mine)
  finish(tab)
  expect tab.texts(css(".tally, .record, .verdict"))
    == ["5 words · 1 story · 1 stumble", "New record 2,600 viewers", "You lost by 2,200 viewers"]
  expect tab.texts(css(".stories p, .stories h3"))
    == [mine, "Your rival’s bulletin 4,800 viewers"] + cactus_stories
  expect tab.texts(css(".theirs p")) == cactus_stories and figures(tab)[0] == "2,600"
  tab.click("Copy text")
  expect tab.copied() == mine

  tab.click("Play it back")
  expect test_tabs.becomes_true(5s, () => tab.texts(css(".bubble text")) == ["MAYBE?"])
  wait(2s)
  expect tab.is_visible("Play it back") and tab.texts(css(".headline")) == [mine]

  first = open_tab(copy_link(tab), browser: "friend")
  expect first.texts(css(".stories p")) == [mine] and first.is_visible("Beat 2,600 viewers")
  expect first.count(css(".verdict, .theirs")) == 0 and not first.screen().contains("4,800")
}

test "trying again meets the same rival, and not my last run" {
  set_time_limit(3m)
  tab = take_challenge(address)
  follow(tab, "CACTUS BANS WIZARD BUT SNAIL SUES SOCK OVERNIGHT. CLOWN")
  finish(tab)
  expect tab.texts(css(".record, .verdict"))
    == ["New record 5,800 viewers", "You won by 1,000 viewers"]

  press(tab, "Try again")
  follow(tab, cactus_route)
  finish(tab)
  expect tab.texts(css(".record, .verdict")) == ["Your record 5,800 viewers", "A dead heat"]
}

test "a stumble ties with a rival who won nobody, and sets no record" {
  set_time_limit(2m)
  direction = "[ BLUE MARKS SHOW YOUR RIVAL’S WORDS ]"
  alone = helpers.start()
  expect alone.is_visible("[ JUMP DOWN TO A WORD ]") and not alone.is_visible(direction)
  alone.close()

  tab = open_tab("/?bulletin=17-330359800-indoors")
  press(tab, "Beat 0 viewers")
  expect tab.is_visible(direction)
  follow(tab, "OUTWITS")
  expect tab.texts(css(".award")) == ["FASTER!"]
  finish(tab)
  expect tab.texts(css(".record, .verdict")) == ["A dead heat"]
  expect tab.address() == "/?bulletin=17-330359800-outwits"
}

test "a lost challenge can set my record, which a silent try then leaves alone" {
  set_time_limit(2m)
  tab = take_challenge("/?bulletin={cow_link}")
  follow(tab, "SANTA INFLATES")
  finish(tab)
  expect tab.texts(css(".record, .verdict"))
    == ["New record 900 viewers", "You lost by 1,000 viewers"]
  expect tab.address() == "/?bulletin=26-330359800v2-santa-inflates"

  press(tab, "Try again")
  finish(tab)
  expect tab.texts(css(".record, .verdict"))
    == ["Your record 900 viewers", "You lost by 1,900 viewers"]
  expect tab.address() == "/?bulletin={cow_link}"
}

test "README.md's example runs as it's shown" {
  set_time_limit(2m)
  tab = open_tab("/?bulletin=28-330359800v2-your-cow1juggles")
  expect tab.texts(css(".stories p")) == ["YOUR COW JUGGLES"]
  press(tab, "Beat 1,900 viewers")
  follow(tab, "YOUR TIPSY SQUID JUGGLES BADGER ONLINE.")
  finish(tab)
  expect tab.texts(css(".tally, .verdict, .stories p")) == [
    "6 words · 1 story · 0 stumbles",
    "You won by 1,300 viewers",
    "YOUR TIPSY SQUID JUGGLES BADGER ONLINE.",
    "YOUR COW JUGGLES",
  ]
}
