#!/usr/bin/env -S python3 -B
"""A bulletin can be copied by hand. A page test can't select text, or see what Ctrl+C copies."""
from chromium import Browser

FUSSY_CLIPBOARD = """
  navigator.clipboard.writeText = () => Promise.reject(new DOMException("no", "NotAllowedError"));
  addEventListener("copy", () => window.copied = getSelection().toString(), true);
"""


def copied_by_keyboard(browser):
    browser.run("copied = null")
    browser.press("c", ctrl=True)
    browser.wait_until("copied !== null")
    return browser.run("copied")


with Browser() as browser:
    browser.open("?bulletin=pig-weds-sues-nasa-again-my", first=FUSSY_CLIPBOARD)
    browser.wait_until("document.querySelector('.stories')")

    # A selection has the letter case that the styles give it.
    sheet = browser.boxes(".stories")[0]
    browser.drag((sheet["left"] + 5, sheet["top"] + 5), (sheet["right"] - 30, sheet["bottom"] - 5))
    assert copied_by_keyboard(browser).split() == "PIG WEDS SUES NASA AGAIN. MY".split()

    browser.click(".sheet button:nth-child(2)")
    browser.wait_until("document.querySelector('textarea:focus')")
    assert copied_by_keyboard(browser) == "PIG WEDS SUES NASA AGAIN.\nMY"
