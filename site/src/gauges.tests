import test_tabs { css }
import ./helpers { figures, jump_at, land_on, next_words, part_of, slab_edges, start, tell_story }
import ./rules/grammar { Part, can_continue }

with test_tabs

test "a stumble wins nobody, and raises the speed" {
  tab = start()
  expect figures(tab) == ["0", "×1", "1.0"]
  _ = land_on(tab, [:verb])
  expect figures(tab) == ["0", "×1", "1.2"]
}

test "a story wins viewers and starts a streak, which a missed line ends" {
  set_time_limit(2m)
  tab = start()
  won = tell_story(tab).sum(word => 1100 - 100 * word.size)
  expect figures(tab)[..2] == [won.with_commas(), "×2"]

  doubled = 2200 - 200 * land_on(tab, [:noun, :adjective]).size
  expect figures(tab)[0] == (won + doubled).with_commas()
  expect tab.texts(css(".award")) == ["+{doubled.with_commas()}"]

  jump_at(tab, slab_edges(tab, 0).1 + 16.0)
  expect figures(tab)[1] == "×1"
}

test "the hint follows the sentence, and a stumble leaves it as it was" {
  tab = start()
  _ = land_on(tab, [:verb])
  expect tab.is_visible("Start a story. Who’s it about?")
  _ = helpers.name_something(tab)
  expect tab.is_visible("A verb. What do they do?")
}

test "each hint asks for something, and only for what fits" {
  cues: List<(Text, Part)> = [
    ("Who", :noun), ("Who", :proper_name), ("noun", :noun), ("name", :proper_name),
    ("adjective", :adjective), ("verb", :verb), ("End", :ending), ("Start", :opener),
  ]
  for stage in Stage.all {
    asked = cues.filter(cue => wanted(stage).contains(cue.0))
    expect not asked.is_empty() and asked.all(cue => can_continue(stage, cue.1))
  }
}

test "the words that are picked out follow the sentence" {
  tab = start()
  _ = helpers.name_something(tab)
  fitting = next_words(tab).filter(word => part_of(word) is :verb | :preposition)
  expect tab.texts(css(".suggested text")) == fitting
}

test "the words that fit are picked out, for the first story only" {
  set_time_limit(2m)
  tab = start()
  openings = next_words(tab)
    .filter(word => part_of(word) is not :verb | :preposition | :conjunction | :ending)
  expect tab.texts(css(".suggested text")) == openings
  _ = tell_story(tab)
  expect tab.count(css(".suggested")) == 0
}
