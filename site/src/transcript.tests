import test_tabs { css, role, wait }
import ./helpers { finish, land_on, next_words, part_of, start, tell_story }
import ./rules/grammar { can_continue }
import ./rules/helpers as rule_helpers { bulletin_of }

with test_tabs

test "the transcript shows and copies exactly the words that were landed on" {
  set_time_limit(2m)
  tab = start()
  wrong = land_on(tab, [:verb])
  story = tell_story(tab)
  helpers.jump_at(tab, helpers.gap_after(tab, 0))
  wait(2s)
  fallen_on = tab.texts(css(".underfoot text"))[0]
  finish(tab)

  first = "{wrong} {story.join(" ")}"
  expect tab.texts(css(".stories p")) == [first, fallen_on]
  tab.click("Copy text")
  expect tab.copied() == "{first}\n{fallen_on}" and tab.is_visible("Transcript copied")
}

test "all through a long run, each line shows a word that fits, and the transcript loses none" {
  set_time_limit(4m)
  tab = start()
  var words = List<Text>()
  for line_number in 1..=50 {
    stage = bulletin_of(words.join(" ")).stage
    offered = next_words(tab)
    expect offered.any(word => can_continue(stage, part_of(word)))

    // Every seventh word is a stumble.
    fits = line_number % 7 != 0
    parts = offered.map(part_of).filter(part => can_continue(stage, part) == fits)
    words.push(land_on(tab, if parts.has(:ending) { [:ending] } else { parts }))
  }

  finish(tab)
  expect tab.texts(css(".stories p")).join(" ") == words.join(" ")
  tab.click("Copy text")
  expect tab.copied() == tab.texts(css(".stories p")).join("\n")
}

test "a transcript that's too long for its sheet reads downward, and scrolls to its end" {
  tab = test_tabs.open_tab("/?bulletin={"pig-weds-nasa-again-".repeat(40)}my")
  wait(1s)
  expect tab.texts(css(".stories p")) == List<Text>.filled(40, "PIG WEDS NASA AGAIN.") + ["MY"]
  stories = tab.bounding_boxes(css(".stories p"))
  for i in 1..stories.size {
    expect stories[i - 1].y + stories[i - 1].height <= stories[i].y
  }

  (sheet, last) = (".stories", ".stories p:last-of-type")
  expect not tab.bounding_box(css(last)).overlaps(tab.bounding_box(css(sheet)))
  tab.scroll_by(css(sheet), 0.0, 5000.0)
  expect test_tabs.becomes_true(2s, () => helpers.lies_within(tab, last, sheet))
}

test "only the latest copy is confirmed, and for two seconds" {
  tab = test_tabs.open_tab("/?bulletin=pig-weds-nasa-again")
  tab.click("Copy text")
  wait(1500ms)
  tab.click("Copy link")
  wait(1900ms)
  expect tab.texts(css(".confirmation p")) == ["Link copied"]
  wait(200ms)
  expect tab.count(css(".confirmation p")) == 0
}

type FussyCopier { is_willing: Bool = false }

FussyCopier is Copier {
  fn write(self, _text: Text) -> Copier.write {
    if @is_willing { :copied } else { :refused }
  }
}

test "a refused copy says so, and can be tried again" with Copier = FussyCopier {} {
  (button, success) = each(("Copy text", "Transcript copied"), ("Copy link", "Link copied"))
  tab = test_tabs.open_tab("/?bulletin=pig-weds-nasa-again")
  tab.click(button)
  expect tab.is_visible("Copy it by hand") and not tab.is_visible(success)
  tab.click("Done")
  expect tab.texts(css(".stories p")) == ["PIG WEDS NASA AGAIN."]

  Copier.is_willing = true
  tab.click(button)
  expect tab.is_visible(success)
}

test "a link that can't be copied is shown" with Copier = FussyCopier {} {
  tab = test_tabs.open_tab("/?bulletin=pig-weds-nasa-again")
  tab.click("Copy link")
  expect tab.screen().contains(Copier.write.calls[0].args.text)
}

test "whatever the clipboard refuses is offered, with the focus" with Copier = FussyCopier {} {
  set_time_limit(2m)
  tab = test_tabs.open_tab("/?bulletin={"pig-weds-sues-nasa-again-".repeat(each(0, 80))}my")
  buttons = tab.texts(css(".sheet button")).filter(label => label.starts_with("Copy"))
  for i, button in buttons {
    tab.press_in(button, "enter")
    expect tab.count(role(:field)) == 1 and tab.is_focused(role(:field))
    expect tab.value(role(:field)) == Copier.write.calls[i].args.text
    tab.press("escape")
    expect tab.is_focused(button)
  }

  expect Copier.write.calls.size == 2
}

test "stumbles are marked, and the tally counts only the stories that were finished" {
  set_time_limit(2m)
  tab = start()
  story = tell_story(tab)
  wrong = [land_on(tab, [:verb]), land_on(tab, [:verb])]
  finish(tab)
  expect tab.texts(css(".stories mark")) == wrong
  expect tab.texts(css(".tally")) == ["{story.size + 2} words · 1 story · 2 stumbles"]
}

test "a silent run says so, and has nothing to copy" {
  tab = start()
  finish(tab)
  expect tab.has_text(css(".stories"), "Dead air.") and tab.is_disabled("Copy text")
}
