#!/usr/bin/env -S python3 -B
"""No edited link hangs the page. A page test's clock doesn't count the time that code takes."""
from chromium import Browser

MOST_MS = 1000

# This notes when the page first shows a bulletin or the notice of damage.
WATCH = """new MutationObserver(() => {
  const shown = document.querySelector(".sheet, .damage");
  if (shown) window.opened ??= { ms: performance.now(), is_shown: shown.matches(".sheet") };
}).observe(document, { childList: true, subtree: true })"""

# The first two reach the last line that a link may name. The longest are near the server's limit.
LINKS = [
    ("330359800-19999bee", True),
    ("330359800v2-19999badger", True),
    ("330359800-19999giant", False),
    ("330359800-20000giant", False),
    ("330359800-cactus999999999bans", False),
    ("330359800-cactus" + "9" * 60_000 + "bans", False),
    ("330359800-cactus" + "19999bans" * 6_000, False),
    ("330359800" + "-cactus" * 8_000, False),
    ("9" * 60_000 + "-cactus", False),
]


def time_to_open(browser, rest, should_show):
    browser.run("window.opened = null")
    browser.open(f"?bulletin={len(rest)}-{rest}")
    browser.wait_until("window.opened")
    opened = browser.run("opened")
    assert opened["is_shown"] == should_show, rest[:40]
    return opened["ms"]


with Browser() as browser:
    browser.open(first=WATCH)
    for rest, should_show in LINKS:
        # A busy machine may hold up one try, but a slow link is slow every time.
        tries = (time_to_open(browser, rest, should_show) for _ in range(5))
        assert any(ms < MOST_MS for ms in tries), f"this took over a second: {rest[:40]}"
