import test_tabs { css }
import ./helpers { figures, gap_after, jump_at, land_on, next_words, part_of, start, tell_story }
import ./rules/helpers as rule_helpers { cactus_link }
import ./rules/grammar { Part, can_continue }

with test_tabs

test "a stumble wins nobody, and raises the speed" {
  tab = start()
  expect figures(tab) == ["0", "×1", "1.0"]
  _ = land_on(tab, [:verb])
  expect figures(tab) == ["0", "×1", "1.2"]
}

test "a story wins viewers and starts a streak, which a missed line ends" {
  set_time_limit(2m)
  tab = start()
  won = tell_story(tab).sum(word => 1100 - 100 * word.size)
  expect figures(tab)[..2] == [won.with_commas(), "×2"]

  doubled = 2200 - 200 * land_on(tab, [:noun, :adjective]).size
  expect figures(tab)[0] == (won + doubled).with_commas()
  expect tab.texts(css(".award")) == ["+{doubled.with_commas()}"]

  jump_at(tab, gap_after(tab, 0))
  expect figures(tab)[1] == "×1"
}

test "the hint follows the sentence, and a stumble leaves it as it was" {
  tab = start()
  _ = land_on(tab, [:verb])
  expect tab.is_visible("Start a story. Who’s it about?")
  _ = helpers.name_something(tab)
  expect tab.is_visible("A verb. What do they do?")
}

test "each hint asks for something, and only for what fits" {
  cues: List<(Text, Part)> = [
    ("Who", :noun), ("Who", :proper_name), ("noun", :noun), ("name", :proper_name),
    ("adjective", :adjective), ("verb", :verb), ("End", :ending), ("Start", :opener),
  ]
  for stage in Stage.all {
    asked = cues.filter(cue => wanted(stage).contains(cue.0))
    expect not asked.is_empty() and asked.all(cue => can_continue(stage, cue.1))
  }
}

test "the words that are picked out follow the sentence" {
  tab = start()
  _ = helpers.name_something(tab)
  fitting = next_words(tab).filter(word => part_of(word) is :verb | :preposition)
  expect tab.texts(css(".suggested text")) == fitting
}

test "the words that fit are picked out, for the first story only" {
  set_time_limit(2m)
  tab = start()
  openings = next_words(tab)
    .filter(word => part_of(word) is not :verb | :preposition | :conjunction | :ending)
  expect tab.texts(css(".suggested text")) == openings
  _ = tell_story(tab)
  expect tab.count(css(".suggested")) == 0
}

fn leads_along(tab: test_tabs.BrowserTab, route: Str) -> List<Text> {
  helpers.follow_and_read(tab, route, () => tab.texts(css(".lead dd")).join(""))
}

test "a challenge shows the audience to beat and the lead, until its result" {
  set_time_limit(2m)
  tab = helpers.take_challenge("/?bulletin={cactus_link}")
  expect figures(tab) == ["0", "×1", "1.0", "4,800", "Level"]
  expect leads_along(tab, "ZEUS BANS NASA SOGGY MAYBE?") == ["+200", "+200", "+400", "−400", "−500"]
  tab.press("p")
  expect figures(tab)[0] == "2,600" and figures(tab)[3..] == ["4,800", "−500"]
  tab.press("p")
  helpers.finish(tab)
  expect figures(tab).size == 3

  helpers.press(tab, "Try again")
  leads = leads_along(tab, "CACTUS BANS WIZARD BUT SNAIL SUES SOCK OVERNIGHT. CLOWN")
  expect leads == List<Text>.filled(8, "Level") + ["+1,200"]
  helpers.finish(tab)
  helpers.press(tab, "Go live again")
  expect figures(tab) == ["0", "×1", "1.0"]
}

test "the lead changes on a missed line" {
  tab = helpers.take_challenge("/?bulletin=36-330359800-zeus-bans-nasa-soggy-maybe")
  expect leads_along(tab, "_") == ["−700"] and tab.texts(css(".to-beat dd")) == ["2,600"]
}
