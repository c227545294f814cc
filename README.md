# Ahead of the Newsreader

The teleprompter has run away, and you're its cursor. Jump down the rising words to stay on screen. The newsreader reads out every word that you land on, so make them a sentence. A word that breaks the grammar makes her stumble, and the scroll speed up. When you're carried off the top, you get the transcript:

    CACTUS BANS WIZARD BUT SNAIL SUES SOCK OVERNIGHT.
    PIE IGNORES VOLCANO DAILY.

Copy it as text, have her read it back, or copy a link at which she'll read it to a friend, who can then try to beat it on the same script. If the browser refuses to copy, you're given the text or the link, ready selected.

It's a web page of HTML and SVG, written in Stet. Stet's pages are experimental, and this one has been tried only in Chromium.

    stet run --watch    # serves it, and needs Node 22.15 or later
    stet prove
    stet test --scripts # many of the tests need Chromium, and the scripts in test/ need Python too
    stet release        # writes the site to site/dist

## Playing

| To | Do this |
|-|-|
| Jump to a word | Click or tap it. You can mark several lines ahead |
| Run and glide | Hold ← or → (or A or D), and let go to drop |
| Jump straight down | ↓, S or Space |
| Pause | P or Escape. Leaving the window pauses too |
| Turn the sound on or off | M |
| Read the help | ? |
| Scroll a transcript | ↓, ↑, Page Down, Page Up, End or Home, wherever the focus is |

A, S and D go by their position on the keyboard, and P and M by their letter.

- When a key starts or resumes a run, a click or a tap counts at once. When a click or a tap does, the screen takes none for 0.3 s, so that the second half of a double click isn't a jump.
- The help pauses a run. However it's closed, the run stays paused, and "Back on air" has the focus, so Enter or Space resumes it.
- The grammar is that of headlines: who, does what, to whom, and a word such as AGAIN. that ends the sentence. It's written out at the top of [grammar.stet](site/src/rules/grammar.stet). It's narrower than English, so a noun can't follow a noun, and each word has one part of speech.
- GIANT, ROGUE, ROYAL, SENIOR, RUNAWAY and BELOVED read as nouns too, so the prompter never offers them. A link may still have them, and there they're adjectives.
- Going live deals the second edition of the words, which has sixteen more than the first, such as FLAMINGO and SIDEWAYS., and no TODDLER.
- The words that fit are green until you've finished your first story.
- A stumble goes into the transcript, and the sentence carries on from before it. Her "er" isn't a word that was landed on, so it's left out.
- Each line gives one word at most. Fall through a gap, and it gives none.
- A word that fits wins from 100 viewers, for ten letters, to 1,000, for one. That's multiplied by your streak, which each finished story raises, up to ×5. A stumble or a missed line ends the streak.
- The scroll's speed never drops, but it waits for a breath after each story. Only the top edge ends a run, since a cursor that gets low pulls the script up after it.
- When a run ends, its bulletin goes into the address, so a reload opens it as a link would. Going live again discards it, and a run that's under way isn't kept.
- A link, whether it's copied or in the address, gives its whole bulletin or none. It begins with how long it is, so one that's cut short shows the title card and a notice that it's damaged. The notice is just above "Go live" until a run starts, and in a small window it takes the room of the card's picture and its list of keys.
- A link passes 2,000 characters at about 270 words, and copying it gives no warning. If a chat app cuts it there, it's damaged.
- Older links, such as `?bulletin=19-pig-weds-nasa-again` and `?bulletin=pig-weds-nasa-again`, have only words. They open and copy on with no challenge, and "–" for each gauge. A cut in one that has no number can go unnoticed.
- A copy is confirmed for two seconds just above the transcript's buttons, and covers none of them. Starting a run takes the notice away.
- If the browser won't save the record or the sound, a notice says so across the top of the studio, until it's dismissed. A window that's too short for the page scrolls to it.
- A transcript or the help that doesn't fit says "More below", until it's scrolled to its end.
- The browser keeps your largest audience, and whether the sound is on. Her voice is the browser's own, and where there's none, her words are still shown.

## Challenges

A finished run's link is a challenge. It shows that run's bulletin and audience, and a button such as "Beat 4,800 viewers", which starts a run on the same script. It has no figure for the streak or the speed.

- A link names its script, its words and the lines that were missed, as in `?bulletin=28-330359800v2-your-cow1juggles`, and the audience is worked out from those. One whose words aren't on their lines is damaged. So is one that goes past line 20,000, which no run can reach, so that an edited link can't hang the page. Nothing shows that a link was played, so someone could make up a run that they never played.
- A script of the second edition has `v2` after its number. A challenge with no such mark, such as `?bulletin=25-330359800-cactus-bans1but`, names one of the first, and keeps its words and its audience. It's played on exactly the script that the rival played, so it may offer TODDLER, and has none of the new words. The same goes for "Try again", and for the link that challenges them back.
- The rival's word on each line has a blue diamond above it, or a cross if it was a stumble, and a label by their last word says that they got no further. Once you've passed a line, their word stays there in blue, with no slab.
- The audience to beat and your lead are shown until the result is. Your lead is your viewers, less those that the rival had won on the lines that you've reached, whether you landed on them or missed them.
- The result compares the final audiences. The rival's bulletin is below yours, and the tally and the buttons that play back and copy are of your run alone. So your link challenges them back.
- "Try again" plays the same script against the same rival. "Go live again" and "Make your own" deal a fresh script of the second edition, with no rival.
- During a challenge the address has the rival's link, which changes to yours if your run ends with a word. A challenge can set your record, but a rival's audience never does.

## The rules that it keeps

The proofs are about the rules in site/src/rules, and stop where the page begins. None says what's drawn, or that keys, clicks and time reach the rules correctly, and none rules out a panic. They take the grammar from a table. That the table agrees with the written grammar is only tested, for up to eight words, and so is that each word is dealt with its own part of speech.

A *script* is the lines that a run is dealt. It's made from a *seed*, which is a number and an edition of the words. A *slab* is a platform as it's drawn.

**The transcript is exactly the words landed on, in order.**
- Proved: a run starts with no words, each landing adds that platform's word, and nothing else adds, removes or moves one. Each word came from a line that the cursor has reached, and no line gives two. The text to copy is just those words, in order, with one space or line break between each and the next.
- Only tested: that the line breaks come after the stories, and that the page shows, speaks, copies and links those words, lets them be copied by hand, and keeps them through a reload. The longest run that's tested on the page has fifty words.

**A link shows exactly the words that were landed on, in order, and the audience that they won, or no bulletin at all.**
- Proved: if a link begins with its length, it's refused however much of its bulletin is cut off the end. A challenge has only words that are on their lines, one from a line at most. The audience of a run or a challenge is what its landings and missed lines earn. If a run's seed, words and lines are read back correctly from its link, and are within the first 20,000 lines, the challenge has that run's stumbles and audience.
- Only tested: that a whole link opens at all, and that it gives back the run's seed, words and lines. So is that an older link still opens, that a refused one shows the notice, that a link ends in a letter or a digit, and that one of 150 words fits in 2,000 characters with the site's address. That no run reaches line 20,000 is tested with a cursor that only falls. Nine edited links, of up to 60,000 characters, each have to open or be refused within a second. A made-up link with thousands of words can take a few seconds to open.

**A challenge has exactly the script that its run was played on.**
- Proved: each line of a run, with its words and their places, depends only on the seed and the line's number, however the run is played. A seed that's written as text reads back as the same seed.
- Only tested: that the page starts a challenge with its link's seed, and that a seed's script stays the same from one version to the next. For each edition, a test compares checksums of a thousand scripts' first sixty lines, and of one script's first 20,000.

**Going live never deals TODDLER.** An older link may still show it, and its challenge may offer it.
- Proved: a script has only its own edition's words. No line of a run on the latest edition has TODDLER, however long it lasts, and she never says it there.
- Only tested: that the page goes live on that edition, that the edition adds just sixteen words and drops only TODDLER, and that a thousand scripts deal every word in it. In those, each new word comes as often as older ones of its kind and of about its length, give or take a tenth. Long names and adjectives, old or new, come somewhat less often than short ones, since a line may have no room for them.

**The rival changes nothing in your run.** The rules of a run have no way to see a rival, and are given only the seed.
- Proved: the result is the difference between the final audiences. Until you reach the line of the rival's first word, your lead is your whole audience. Once you've reached the line of their last, it's your audience less theirs. In between, it's within those two figures.
- Only tested: the exact lead in between, and that on the page the same play gives the same green words, transcript, audience and link with a rival as without. So are the marks and the label: that they're by the right words, touch no word, leave its slab's paint as it was, and that a mark is no wider than its word.

**Every new line offers at least one word that can continue the sentence, and no word twice.** A line is on screen long before anyone knows what you'll land on above it, so each has a word for every stage that a sentence can be at. It needn't have one that lets the sentence finish.
- Proved: every line has such words, has no word twice, is written before it comes on screen, and never changes. So after any landings, stumbles and misses, the next line has a word that fits, and one that doesn't. Its words lie within the screen's width, and too far apart for the cursor to overlap two.
- Only tested: that only adjectives from a list vetted by hand are dealt, that the page draws each line and crops none, and that either end of a line is within reach, after a landing or a miss.

**A word's platform is exactly as wide as it looks.** The cursor overlaps a word if any part of its width is over that word's platform. Edges that only meet don't count.
- Proved: a platform has the same width for each of its characters. The cursor moves across only as it's steered. When it reaches a line, it lands on a word if, and only if, it overlaps that word. It then stands on top of it, and unless it jumps, it stays for just as long as it overlaps it.
- Only tested, in Chromium: that each slab and its letters are drawn at that place and width, before and after a landing, and that the cursor is drawn where it is and as wide as it lands. The tests also feel for the edges of the paint, so they'd notice an outline, a round corner or a clip. Another test reads a screenshot's pixels at one window size, and would notice a slab that's faint or has a glow.

**The words and the cursor can be seen.**
- Only tested, on screenshots at one window size, through the first three landings of a run and of a challenge: each letter on the screen, the cursor and each mark has a contrast of at least 3 to 1 with what's behind it. That covers the next line, its green slabs, later lines, the words that have been landed on, and the rival's words and label. It doesn't follow them up into the top edge's glow.

**The scroll speeds up with time, and with each stumble.** It waits for a breath as a run opens, and after each story.
- Proved: she stumbles on just the words that don't fit after those that she has said. Each stumble speeds the scroll up, and its speed never drops. A breath follows each finished story, and no other word. The script rises except during a breath, when it moves only if the cursor is low enough to pull it. Only the top edge ends a run, and the cursor never drops below the screen.
- Only tested: that it speeds up with time, how fast it goes, that the script rises no faster unless it's pulled, that the cursor answers the controls at all, that a story's breath lasts 0.7 s, that the pace is the same from ten frames a second up, and that a stall plays a tenth of a second at most.

**During a run, one press of Escape always pauses.** It closes any tooltip too. In the help, it only closes the help.
- Only tested: with the pointer or the focus on each of a run's buttons, and with Shift, Ctrl or Alt held.

**No notice covers a button, or the words of a run.**
- Only tested, in 25 small windows and a large one: the notices of a damaged link, of a copy, and of a failed save. The help's "More below" is tested at ten heights, around the one that just fits it.

**No key that moves the cursor presses a button as a run ends,** so a late jump never throws a transcript away.
- Only tested: with each of those keys, from before the end until the transcript shows, and with the focus on each of the toolbar's buttons.

The controls, the pause, the record, a copy's confirmation, the figures that the page shows and the layout are only tested, the layout in windows from 320 by 256 up, of which the shortest scroll. So is the dialog for a refused clipboard, with a stand-in that refuses, though it's proved that the real clipboard is asked and its answer passed on. The test of leaving the window does so by tabbing out of the page. The tests check what's sent to the speakers, and that the jingles sound and can be stopped, but nobody has listened to them or to her voice.

One rule is checked as the words are read in, when the page is built: a word has one to ten ASCII characters, and no spaces.

## The code

site/src/rules has the rules, with no vars or views: begin at game.stet. In site/src, show.stet has the page's state and its frame loop, prompter.stet draws the game, and studio.stet draws the broadcast. rules/link.stet writes and reads links, and rules/recording.stet works out a rival's run from one.

The words are in rules/lexicon.stet. Any change to an edition's words, or to rules/writer.stet, changes the scripts that people's links name, and fails the test of the digests. So add an edition, make it `latest_edition`, give it a mark in rules/link.stet and digests of its own, and leave the earlier ones as they are. `words` has every edition's words, so that older links to them still open.

The page uses Stet's look, icons, dialog, tooltips and shortcuts. Five things do without a part that might have fitted. The steering keys don't go through shortcuts, which doesn't report when a key is let go. Nor does the Escape that pauses, which a tooltip would keep from it. The cards and the transcript aren't dialogs, which would shut off the studio and the toolbar while she reads a bulletin back. A result's two bulletins aren't in tabs, which would take a row from a small sheet, and could leave the rival's showing above buttons that copy yours. A copy's confirmation and the notice of a damaged link aren't toasts, since those keep one place in the window, where a small page can scroll a button under them, and would stay over the start of the next run.
