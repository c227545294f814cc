# Ahead of the Newsreader

This is a game in which you make a newsreader read an absurd bulletin, and then send it to a friend. Her teleprompter has run away, and you're its cursor. You stay on screen by jumping down the rising words, and she reads out each one that you land on. A word that breaks the grammar makes her stumble, and the scroll speed up. When you're carried off the top, you get the transcript, and a link that challenges a friend to win more viewers.

## How to run it and play

It's a web page of HTML and SVG, written in Stet. Stet's pages are experimental, and this one has been tried only in Chromium. This command serves it, and needs Node 22.15 or later:

    stet run --watch

Open http://127.0.0.1:8080 and press "Go live". Click or tap a word on each line to make a headline: who, does what, to whom, and a word such as AGAIN. that ends it. Press ? for the help.

For an example that's the same each time, take a friend's challenge:

1. Open http://127.0.0.1:8080/?bulletin=28-330359800v2-your-cow1juggles, which shows their bulletin, YOUR COW JUGGLES.
2. Press "Beat 1,900 viewers".
3. Click YOUR, TIPSY, SQUID, JUGGLES, BADGER and ONLINE., which are on the first six lines.
4. Wait until you're carried off the top.

You then get this result and transcript, with the friend's bulletin below yours:

    6 words · 1 story · 0 stumbles
    You won by 1,300 viewers

    YOUR TIPSY SQUID JUGGLES BADGER ONLINE.

You can have her play it back, copy its text, or copy a link that challenges them back.

## What's proved, and what's only tested

It's proved that the transcript is exactly the words landed on, in order, that every line offers a word that can continue the sentence, and that the cursor lands on a word just when it overlaps it. So are the scoring, that a script is the same however it's played, and that a link with its length is refused if it's cut short.

The proofs stop where the page begins, and none rules out a panic. All that's drawn is only tested, including that a platform looks as wide as it is. So are the controls, the sound, the record, and that a whole link opens. Nobody has listened to the sound.

## The full rules

Only the rules in a paragraph that begins "Proved" are proved. The others rest on tests.

### Words and lines

A run is dealt a *script* of lines, from a *seed*, which is a number and an edition of the words. A seed's script never changes from one version to the next.

The grammar is written out in [grammar.stet](site/src/rules/grammar.stet). It's narrower than English, so a noun can't follow a noun, and each word has one part of speech. The words that fit are green until you've finished your first story. A line needn't have a word that lets the sentence finish.

Going live deals all of the second edition, which adds sixteen words, such as FLAMINGO and SIDEWAYS., and drops only TODDLER. Each of the sixteen comes as often as older words of its kind and length, give or take a tenth, though long names and adjectives come less often than short ones. Only adjectives that were vetted by hand are dealt, and not GIANT, ROGUE, ROYAL, SENIOR, RUNAWAY or BELOVED, which read as nouns too. A word has one to ten ASCII characters and no spaces, which is checked as the page is built.

**Proved:** Each line has a word for every stage of a sentence, so after any play, the next has one that fits, and one that doesn't. It has no word twice, is written before it comes on screen, and never changes. Its words and their places depend only on the seed and the line's number. A script has only its edition's words, so one of the latest edition never has TODDLER.

### Controls

| To | Do this |
|-|-|
| Jump to a word | Click or tap it. You can mark several lines ahead |
| Run and glide | Hold ← or → (or A or D), and let go to drop |
| Jump straight down | ↓, S or Space |
| Pause or resume | P or Escape. Leaving the window pauses too |
| Turn the sound on or off | M |
| Read the help | ? |
| Scroll a transcript | ↓, ↑, Page Down, Page Up, End or Home, wherever the focus is |

A, S and D go by their position on the keyboard, and P and M by their letter.

During a run, one press of Escape always pauses, even with Shift, Ctrl or Alt held, and closes any tooltip too. In a pause, it first closes a tooltip that's showing. In the help, it only closes the help. The help pauses a run, and however it's closed, the run stays paused with the focus on "Back on air", so Enter or Space resumes it.

When a key starts or resumes a run, a click or a tap counts at once. When a click or a tap does, the screen takes none for 0.3 s, so that a double click isn't a jump. No key that moves the cursor presses a button as a run ends, so a late jump never throws a transcript away.

### Landing

A word's platform is exactly as wide as it looks, and so is the cursor. The cursor *overlaps* a word if any part of its width is over the platform, and edges that only meet don't count. Either end of a line is within reach, after a landing or a miss. No line is cropped, and each letter, each mark and the cursor has a contrast of at least 3 to 1.

**Proved:** A platform has the same width for each character. A line's words lie within the screen's width, and too far apart for the cursor to overlap two. The cursor moves across only as it's steered. At a line, it lands on a word if, and only if, it overlaps it, and otherwise falls through. It stands on top of that word until it jumps or no longer overlaps it.

### The scroll and the score

The scroll speeds up with time. It waits for a breath as a run opens, and a story's breath lasts 0.7 s. A cursor that gets low pulls the script up, and nothing else makes it outrun its speed. The pace is the same from ten frames a second up, and a stall plays a tenth of a second at most. The browser keeps your largest audience as your record.

**Proved:** She stumbles on just the words that don't fit. Each stumble speeds the scroll up, and its speed never drops. A breath follows each finished story, and no other word. The script rises except during a breath, when it moves only if it's pulled. Only the top edge ends a run, and the cursor never drops below the screen.

**Proved:** A word that fits wins from 100 viewers, for ten letters, to 1,000, for one. That's multiplied by your streak, which each finished story raises, up to ×5. A stumble or a missed line ends the streak.

### The transcript

The page shows, speaks, copies and links exactly the words landed on, with a line for each story. A stumble goes in without her "er", and the sentence carries on from before it. If the browser refuses to copy, you're given the text or the link, ready selected. Her voice is the browser's own, and where there's none, her words are still shown. The browser keeps whether the sound is on.

**Proved:** A run starts with no words, each landing adds that platform's word, and nothing else adds, removes or moves one. Each came from a line that the cursor has reached, and no line gives two. The text to copy is just those words, with one space or line break between each and the next. A copy asks the real clipboard, and passes on its answer.

### Links

A link shows exactly the words that were landed on and the audience that they won, or no bulletin at all. It has its length, its seed (with `v2` for the second edition), its words and the lines that were missed, as in `?bulletin=28-330359800v2-your-cow1juggles`, and the audience is worked out from those. It has no figure for the streak or the speed. Nothing shows that it was played, so someone could make one up.

When a run ends with a word, its link goes into the address, so a reload opens it. Going live again discards it, and a run that's under way isn't kept. During a challenge, the address has the rival's link.

A link is *damaged* if it's cut short, if its words aren't on their lines, or if it goes past line 20,000, which no run can reach. It then shows the title card and a notice. No edited link hangs the page, though one with thousands of words can take a few seconds.

A link ends in a letter or a digit, and one of 150 words fits in 2,000 characters with the site's address. It passes that at about 270 words, where a chat app may cut it, and copying it gives no warning.

Older links still open, even with TODDLER or the six withdrawn words, which are adjectives there.

- One whose seed has no `v2`, such as `?bulletin=25-330359800-cactus-bans1but`, keeps its words and its audience. Its challenge, "Try again" and the reply all have its script of the first edition, which may offer TODDLER.
- One with only words, such as `?bulletin=19-pig-weds-nasa-again` or `?bulletin=pig-weds-nasa-again`, opens and copies on with no challenge, and "–" for each gauge. A cut in one that has no length can go unnoticed.

**Proved:** A link that begins with its length is refused, however much of its bulletin is cut off the end. A challenge has only words that are on their lines, one from a line at most. A seed reads back from its text. If a run's seed, words and lines are read back correctly, and are within the first 20,000 lines, the challenge has that run's stumbles and audience.

### Challenges

A run's link has a button such as "Beat 4,800 viewers", which starts a run on exactly the same script. The rival changes nothing in your run, whose rules are given only the seed.

The rival's word on each line has a blue diamond above it, or a cross for a stumble, and a label by their last word says that they got no further. None of these touches a word or its platform, and no mark is wider than its word. Once you've passed a line, their word stays there in blue, with no platform.

The audience to beat and your lead are shown until the result is. Your lead is your viewers, less those that the rival had won on the lines that you've reached, whether you landed there or missed.

The result has the rival's bulletin below yours, but the tally, the playback and the copies are of your run alone. A challenge can set your record, and a rival's audience never does. "Try again" plays the same script against the same rival. "Go live again" and "Make your own" deal a fresh script, with no rival.

**Proved:** The result is the difference between the final audiences. Until you reach the line of the rival's first word, your lead is your whole audience. From the line of their last, it's your audience less theirs. In between, it's within those two figures.

### Notices and small windows

The page fits windows from 320 by 256 up, of which the shortest scroll. No notice covers a button, or the words of a run.

- The notice of a damaged link is just above "Go live" until a run starts. In a small window, it takes the room of the card's picture and its list of keys.
- A copy is confirmed just above the transcript's buttons, for two seconds or until a run starts.
- If the browser won't save the record or the sound, a notice says so across the top of the studio until it's dismissed. A window that's too short for the page scrolls to it.
- A transcript or the help that doesn't fit says "More below", until it's scrolled to its end.

### How far the tests go

- The proofs take the grammar from a table, which is compared with the written grammar for up to eight words.
- Each edition's digests cover a thousand scripts' first sixty lines, and one's first 20,000. That no run gets further is tested with a cursor that only falls.
- The longest run on the page has fifty words. Nine edited links, of up to 60,000 characters, each have a second to open or be refused.
- Paint and contrast are read at one window size. Contrast is followed through three landings, and not into the top edge's glow.
- Notices are tried in 25 small windows and a large one, and the help's "More below" at ten heights.
- Escape and late jumps are tried on each of the toolbar's buttons. The window is left by tabbing out of it, and a stand-in refuses the clipboard.

## The code

    stet prove
    stet test --scripts # many of the tests need Chromium, and the scripts in test/ need Python too
    stet release        # writes the site to site/dist

site/src/rules has the rules and their claims, with no vars or views. Begin at game.stet, which plays a run. scoring.stet says what a landing wins, lexicon.stet has the words, and writer.stet deals them. link.stet writes and reads links, and recording.stet works out a rival's run from one.

The page is in site/src, and app.stet lays it out.

| For | Read |
|-|-|
| What the page is showing, and how that changes | show.stet |
| The run, its controls and its frame loop | playing.stet |
| What each key does | keys.stet |
| The address, and the record | address.stet, record.stet |
| The game's screen, its figures, and the cards that cover it | prompter.stet, gauges.stet, cards.stet |
| The sheet that ends a run | transcript.stet, copying.stet, playback.stet |
| The broadcast | studio.stet, newsreader.stet, captions.stet |
| Her voice and the jingles | delivery.stet, speakers.stet |
| The buttons by the title | toolbar.stet, help.stet |

A file's tests are beside it. Those that cross several files are named for their subject: challenge.tests, marks.tests, editions.tests, layout.tests and notices.tests. The scripts in test/ check what a page test can't, such as pixels and real sound.

### Adding an edition

Any change to an edition's words, or to rules/writer.stet, changes the scripts that people's links name, and fails the test of the digests. So leave the earlier editions as they are, and add one:

1. In rules/lexicon.stet, add a case at the end of `Edition`, and make it `latest_edition`.
2. Give it rows in `added_by` and `dropped_by`. `words` then has its words too, and keeps those that it drops, so older links still open.
3. Give it a mark in rules/link.stet, and digests of its own in rules/writer.tests.

### Stet's parts

The page uses Stet's look, icons, dialog, tooltips and shortcuts. It does without a part in these places:

- The steering keys don't go through shortcuts, which doesn't report when a key is let go. Nor does the Escape that pauses, which a tooltip would keep from it.
- The cards and the transcript aren't dialogs, which would shut off the studio and the toolbar during a playback.
- A result's two bulletins aren't in tabs, which would take a row from a small sheet, and could leave the rival's above buttons that copy yours.
- A copy's confirmation and the notice of a damaged link aren't toasts, since a small page can scroll a button under those, and they'd stay over the start of the next run.
