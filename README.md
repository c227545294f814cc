# Ahead of the Newsreader

The teleprompter has run away, and you're its cursor. Jump down the rising words to stay on screen. The newsreader reads out every word that you land on, so make them a sentence. A word that breaks the grammar makes her stumble, and the scroll speed up. When you're carried off the top, you get the transcript:

    CACTUS BANS WIZARD BUT SNAIL SUES SOCK OVERNIGHT.
    PIE IGNORES VOLCANO DAILY.

Copy it as text, have her read it back, or copy a link at which she'll read it to a friend.

It's a web page of HTML and SVG, written in Stet. Stet's pages are experimental, and this one has been tried only in Chromium.

    stet run --watch    # serves it, and needs Node 22.15 or later
    stet prove
    stet test           # many of the tests need Chromium
    stet release        # writes the site to site/dist

## Playing

| To | Do this |
|-|-|
| Jump to a word | Click or tap it. You can mark several lines ahead |
| Run and glide | Hold ← or → (or A or D), and let go to drop |
| Jump straight down | ↓, S or Space |
| Pause | P or Escape. Leaving the window pauses too |
| Turn the sound on or off | M |
| Read the help | ? |

- The grammar is that of headlines: who, does what, to whom, and a word such as AGAIN. that ends the sentence. It's written out at the top of [grammar.stet](site/src/rules/grammar.stet). It's narrower than English, so a noun can't follow a noun.
- The words that fit are green until you've finished your first story.
- A stumble goes into the transcript, and the sentence carries on from before it. Her "er" isn't a word that was landed on, so it's left out.
- Each line gives one word at most. Fall through a gap, and it gives none.
- A word that fits wins from 100 viewers, for ten letters, to 1,000, for one. That's multiplied by your streak, which each finished story raises, up to ×5. A stumble or a missed line ends the streak.
- The scroll's speed never drops, but it waits for a breath after each story. Only the top edge ends a run, since a cursor that gets low pulls the script up after it.
- The browser keeps your largest audience, and whether the sound is on. Her voice is the browser's own, and where there's none, her words are still shown.

## The rules that it keeps

**The transcript is exactly the words landed on, in order.**
- Proved: a run starts with no words, each landing adds that platform's word, and nothing else adds, removes or moves one. Apart from spaces and line breaks, the text to copy is just those words' characters, in order.
- Only tested: where the spaces and line breaks go, and that the page shows, speaks, copies and links those words.

**Every new line offers at least one word that can continue the sentence.** A line is on screen long before anyone knows what you'll land on above it, so each has a word for every stage that a sentence can be at.
- Proved: every line has such words, and never changes once it's written. So after any landings, stumbles and misses, the next line has a word that fits. Its words lie within the screen's width, and don't overlap.
- Only tested: that the grammar's table agrees with its written rules (for up to eight words), that a line also has a word that doesn't fit, and that one jump can reach across the screen.

**A word's platform is exactly as wide as it looks.**
- Proved: a platform is one cell wide for each character. When the cursor reaches a line, it lands on a word if, and only if, it overlaps that word.
- Only tested: the sum that decides an overlap, at the last pixel of each edge, and that Chromium draws the slab and its letters at that place and width.

It's also proved that she stumbles on just the words that the grammar's table refuses, that each stumble speeds the scroll up, and that the cursor never drops below the screen. The controls, the pause, the scores and the layout are only tested. The tests check what's sent to the speakers, but nobody has listened to it.

## The code

site/src/rules has the rules, with no vars or views: begin at game.stet. In site/src, show.stet has the page's state and its frame loop, prompter.stet draws the game, and studio.stet draws the broadcast. To add words, edit rules/lexicon.stet.

The page uses Stet's look, icons, dialog, toasts, tooltips and shortcuts. Two things do without a part that might have fitted. The steering keys don't go through shortcuts, which doesn't report when a key is let go. The cards and the transcript aren't dialogs, which would shut off the studio and the toolbar while she reads a bulletin back.
