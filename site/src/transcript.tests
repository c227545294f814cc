import test_tabs { css, wait }
import ./helpers { finish, land_on, next_words, part_of, start, tell_story }
import ./rules/grammar { can_continue }
import ./rules/helpers as rule_helpers { bulletin_of }

with test_tabs

test "the transcript shows and copies exactly the words that were landed on" {
  set_time_limit(2m)
  tab = start()
  wrong = land_on(tab, [:verb])
  story = tell_story(tab)
  helpers.jump_at(tab, helpers.gap_after(tab, 0))
  wait(2s)
  fallen_on = tab.texts(css(".underfoot text"))[0]
  finish(tab)

  first = "{wrong} {story.join(" ")}"
  expect tab.texts(css(".stories p")) == [first, fallen_on]
  tab.click("Copy text")
  expect tab.copied() == "{first}\n{fallen_on}" and tab.is_visible("Transcript copied")
}

test "all through a long run, each line shows a word that fits, and the transcript loses none" {
  set_time_limit(4m)
  tab = start()
  var words = List<Text>()
  for line_number in 1..=50 {
    stage = bulletin_of(words.join(" ")).stage
    offered = next_words(tab)
    expect offered.any(word => can_continue(stage, part_of(word)))

    // Every seventh word is a stumble.
    fits = line_number % 7 != 0
    parts = offered.map(part_of).filter(part => can_continue(stage, part) == fits)
    words.push(land_on(tab, if parts.has(:ending) { [:ending] } else { parts }))
  }

  finish(tab)
  expect tab.texts(css(".stories p")).join(" ") == words.join(" ")
  tab.click("Copy text")
  expect tab.copied() == tab.texts(css(".stories p")).join("\n")
}

test "a transcript that's too long for its sheet reads downward, and scrolls to its end" {
  tab = test_tabs.open_tab("/?bulletin={"pig-weds-nasa-again-".repeat(40)}my")
  wait(1s)
  expect tab.texts(css(".stories p")) == List<Text>.filled(40, "PIG WEDS NASA AGAIN.") + ["MY"]
  stories = tab.bounding_boxes(css(".stories p"))
  for i in 1..stories.size {
    expect stories[i - 1].y + stories[i - 1].height <= stories[i].y
  }

  (sheet, last) = (".stories", ".stories p:last-of-type")
  expect not tab.bounding_box(css(last)).overlaps(tab.bounding_box(css(sheet)))
  tab.scroll_by(css(sheet), 0.0, 5000.0)
  expect test_tabs.becomes_true(2s, () => helpers.lies_within(tab, last, sheet))
}

test "stumbles are marked, and the tally counts only the stories that were finished" {
  set_time_limit(2m)
  tab = start()
  story = tell_story(tab)
  wrong = [land_on(tab, [:verb]), land_on(tab, [:verb])]
  finish(tab)
  expect tab.texts(css(".stories mark")) == wrong
  expect tab.texts(css(".tally")) == ["{story.size + 2} words · 1 story · 2 stumbles"]
}

test "a silent run says so, and has nothing to copy" {
  tab = start()
  finish(tab)
  expect tab.has_text(css(".stories"), "Dead air.") and tab.is_disabled("Copy text")
}
