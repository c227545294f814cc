#!/usr/bin/env -S python3 -B
"""Whatever stops the sound stops all of it. A page test can only hear a stand-in's speakers."""
from chromium import Browser

# This listens to what reaches the real speakers, and stands in for a voice that never catches up.
EAR = """{
  window.unspoken = [];
  speechSynthesis.speak = utterance => unspoken.push(utterance.text);
  speechSynthesis.cancel = () => unspoken = [];

  window.loudest = 0;
  window.AudioContext = class extends AudioContext {
    constructor() {
      super();
      window.audio = this;
      const ear = this.ear = new AnalyserNode(this), wave = new Float32Array(ear.fftSize);
      ear.connect(super.destination);
      setInterval(() => {
        ear.getFloatTimeDomainData(wave);
        loudest = Math.max(loudest, ...wave);
      }, 10);
    }

    get destination() { return this.ear; }
  };
}"""

GO_LIVE = "button.primary"
PLAY_OR_STOP = ".sheet button"
STUMBLES = "?bulletin=" + "-".join(["sues"] * 30)


def loudest_in(browser, seconds):
    until = browser.run("loudest = 0; audio.currentTime") + seconds
    browser.wait_until(f"audio.currentTime > {until}")
    return browser.run("loudest")


for what, query, start, stop in [
    ("M during the opening", "", GO_LIVE, lambda browser: browser.press("m")),
    ("M during a playback", STUMBLES, PLAY_OR_STOP, lambda browser: browser.press("m")),
    ("Stop", STUMBLES, PLAY_OR_STOP, lambda browser: browser.click(PLAY_OR_STOP)),
]:
    with Browser() as browser:
        browser.open(query, first=EAR)
        browser.wait_until(f"document.querySelector('{start}')")
        browser.click(start)
        browser.wait_until("loudest > 0.01")
        stop(browser)

        # What had already been played takes a moment to pass through.
        loudest_in(browser, 0.15)
        assert loudest_in(browser, 1.2) == 0, f"a jingle plays on after {what}"
        assert browser.run("unspoken") == [], f"she talks on after {what}"

        # The sound comes back when it's asked for.
        stop(browser)
        if query:
            browser.wait_until("loudest > 0.01 && unspoken.length > 0")
