import test_tabs { wait }
import ./helpers { land_on, start }

type SilentSpeakers {}

SilentSpeakers is Speakers {
  fn say(self, _text: Str, _is_flustered: Bool) {}

  fn play(self, _jingle: Jingle) {}

  fn hush(self) {}
}

fn heard() -> List<Text> {
  Speakers.say.calls.map(call => call.args.text).filter(text => text != "")
}

test "she says each word aloud, once" with test_tabs, Speakers = SilentSpeakers {} {
  tab = start()
  wrong = land_on(tab, [:verb])
  right = land_on(tab, [:noun, :adjective])
  wait(2s)
  expect heard() == ["er, {wrong.lower_ascii()}", right.lower_ascii()]
  expect Speakers.play.calls.map(call => call.args.jingle) == [:opening, :stumble]
}

test "a playback says every word, in order" with test_tabs, Speakers = SilentSpeakers {} {
  set_time_limit(2m)
  tab = test_tabs.open_tab("/?bulletin={"pig-weds-sues-nasa-again-".repeat(6)}my")
  tab.click("Play it back")
  wait(30s)
  expect heard().join("|") == "pig|weds|er, sues|nasa|again.|".repeat(6) + "my"
  expect Speakers.play.calls.map(call => call.args.jingle.name).join(" ")
    == "stumble story ".repeat(6).trim()
}

test "turning the sound off stops her in mid-word" with test_tabs, Speakers = SilentSpeakers {} {
  tab = start()
  _ = land_on(tab, [:verb])
  hushes = Speakers.hush.calls.size
  tab.press("m")
  expect Speakers.hush.calls.size == hushes + 1
}

test "Stop stops her in mid-word" with test_tabs, Speakers = SilentSpeakers {} {
  tab = test_tabs.open_tab("/?bulletin=weatherman-hypnotises-nasa-again")
  tab.click("Play it back")
  hushes = Speakers.hush.calls.size
  tab.click("Stop")
  expect Speakers.hush.calls.size == hushes + 1 and tab.count(test_tabs.css(".bubble")) == 0
}

test "the sound stays off, even on the next visit" with test_tabs, Speakers = SilentSpeakers {} {
  test_tabs.open_tab("/").press("m")
  tab = start()
  _ = land_on(tab, [:verb])
  expect heard() == [] and Speakers.play.calls.is_empty()

  tab.click("Turn sound on")
  right = land_on(tab, [:noun, :adjective])
  expect heard() == [right.lower_ascii()]
}
