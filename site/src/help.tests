import test_tabs { css, open_tab, wait }
import ./helpers { offset, start }
import ./rules/helpers as rule_helpers { bulletin_of }
import ./rules/lexicon

test "each example is a whole sentence, in the game's own words and grammar" with test_tabs {
  tab = open_tab("/")
  tab.click("How to play")
  examples = tab.texts(css(".help dd"))
  expect examples.size == 3
  for example in examples {
    spoken = bulletin_of(example)
    expect spoken.stumbles() == 0 and spoken.finished_stories() == 1
    expect spoken.said.all(said => lexicon.words_in(lexicon.latest_edition).has(said.word))
  }
}

test "the help explains challenges" with test_tabs {
  tab = open_tab("/")
  tab.click("How to play")
  expect tab.is_visible("Challenges") and tab.has_text(css(".help"), "on the same script")
}

test "after the help, Enter or Space resumes the run, and doesn't jump" with test_tabs {
  set_time_limit(2m)
  tab = start()
  if each(true, false) { tab.press("?") } else { tab.click("How to play") }
  if each(true, false) { tab.press("escape") } else { tab.click("Got it") }
  expect not tab.is_visible("Got it") and tab.is_focused("Back on air")
  tab.press(each("enter", "space"))
  wait(1s)
  expect tab.is_visible("LIVE") and offset(tab, ".cursor") == (320.0, 240.0)
}

test "closing the help neither starts a run nor dismisses a transcript" with test_tabs {
  (address, shown) =
    each(("/", "Go live"), ("/?bulletin=pig-weds-nasa-again", "Tonight’s bulletin"))
  tab = open_tab(address)
  tab.click("How to play")
  if each(true, false) { tab.press("escape") } else { tab.click("Got it") }
  wait(1s)
  expect not tab.is_visible("Got it") and tab.is_visible(shown) and tab.is_focused("How to play")
}

// Space isn't a way in, since during a run it jumps.
type Opening = question_mark | click | enter
type Closing = escape | click | enter | space | outside

test "however the help is opened and closed, Back on air is left with the focus" with test_tabs {
  set_time_limit(3m)
  tab = start()
  was_paused = each(false, true)
  for opening in Opening.all {
    for closing in Closing.all {
      if was_paused { tab.press("p") }
      match opening {
        :question_mark => tab.press("?")
        :click => tab.click("How to play")
        :enter => tab.press_in("How to play", "enter")
      }

      match closing {
        :click => tab.click("Got it")
        :outside => helpers.click_at(tab, -20.0, 20.0, on: "dialog")
        // A key that's held a little too long mustn't go on to resume the run.
        :escape | :enter | :space => {
          tab.focus("Got it")
          tab.key_down(closing.name)
          tab.key_repeat(closing.name)
          tab.key_up(closing.name)
        }
      }

      wait(500ms)
      expect not tab.is_visible("Got it") and tab.is_focused("Back on air")
      tab.press("enter")
      expect tab.is_visible("LIVE")
    }
  }
}

test "a double click on Got it leaves Back on air with the focus too" with test_tabs {
  tab = start()
  tab.press("?")
  tab.double_click("Got it")
  expect not tab.is_visible("Got it") and tab.is_focused("Back on air")
}
