# Reviews

## 2027-01-09, at 8a07082

**No bug was found.** This was the built page, in Chromium alone, and nobody listened to it.

### What was tried

- A bot clicked or tapped through five runs of 89 to 244 words, with stumbles, misses and landings on a word's edge. The windows were from 320 by 480 to 2560 by 1300, at 10 to 140 frames a second. It had its own grammar and scoring. The green words, the words sent to her voice, the copied text, the audience and the link all agreed with it. Each link's challenge had the same lines, and the right result.
- Four runs of random keys, clicks and pauses, with each landing judged from the cursor and slabs as drawn.
- 38 odd links, with tracking parameters, stray punctuation, bad escapes, huge numbers, line 20,000, or up to 30,000 words. Each opened or was called damaged. The slowest took about 3 s, for 14,000 words.
- Reloading, Back and Forward, a site in a subfolder, switching tabs, shortcuts in the help, storage that's full or refused, and a browser with no clipboard API or sound. Also large type, forced colours, reduced motion and long headlines.

### For the owner to decide

Each of these was seen. README.md allows the first four.

1. **Should TODDLER still be playable from an old link?** `?bulletin=23-808-damp-texas-replaces` shows no sign of it. Take the challenge, and its first four lines offer SCIENTIST KIDNAPS TODDLER TWICE., which then goes into your own link. Every reply keeps that script. A typed link, such as `?bulletin=28-granny-kidnaps-toddler-again`, opens too.
2. **Should a run be so easy to lose?** "Go live again" and "Make your own" discard an uncopied bulletin without asking, and it isn't in the browser's history. A reload loses a run that's under way. On a challenge's result, it keeps your bulletin but loses the result and the rival, so the button then offers your own audience to beat.
3. **Should a link that nobody played pass for a run?** `?bulletin=23-330359800v2-19999badger` offers "Beat 500 viewers" for a word on line 20,000, which no run can reach. And an old link with no number, cut to `?bulletin=pig-weds-nasa-a`, reads PIG WEDS NASA A with no notice.
4. **Should good headlines make her stumble?** She does in SPARE WEDS DUCK AGAIN. and DUCK BAFFLED NASA AGAIN., since SPARE and BAFFLED are only adjectives here.
5. **Should the notice of a damaged link cover "Go live"?** Open `?bulletin=5-x` at 375 by 548, 320 by 480 or 667 by 320, and it lies over the middle of that button for five seconds, unless it's closed. The last ticket called the same thing a blemish in "Link copied".
6. **Should Escape always pause?** During a run, rest the pointer on the Pause button until its tooltip shows. Escape then only closes the tooltip, and the script keeps rising. A second press pauses.
7. **Should a click count straight after P resumes a run?** A click on a word 0.15 s later is ignored, though the script is rising. One after 0.45 s works.

## 2027-01-09, a second review, at 4a0a2b3

**No bug was found.** This looked where the first review didn't. Again it was the built page in Chromium alone, and nobody listened to it.

### What was tried

- A bot with its own grammar and scoring played 26 runs in a row without a reload, and then four challenges and a fresh run. Nothing of one run was left in the next. It played two to its limit, at 440 words and 995,000 viewers, which gave a dead heat. The slabs' widths, green words, stumbles, audience and transcript all agreed with it.
- Eight runs on the page as it was built before the second edition (c2cfbe6). Their links open today with the same words, audience and script. A run also survived the site being replaced while it was paused.
- The title card, a challenge, its result and a long link, each in 360 windows from 320 by 256 to 3440 by 2000. No button, figure or transcript was cut off.
- 100 clicks on words' middles and edges, with the window resized, turned or scrolled before each. Twelve routes that were marked out of order and then changed. Every landing was on the word that was meant.
- Two tabs that share the record and the sound, storage that's cleared while the page is open, and eight odd or damaged stored values.
- Her choice of voice, from four made-up lists, since this browser has none. Playbacks that were stopped, restarted or cut short by a challenge.
- Double clicks on the dialogs' buttons, where they lie over "Go live again". A script that takes seconds to load, with a key or click before it does. The page at index.html, under another name, and in folders with spaces, accents or a percent sign.
- The rules' 90 tests as JavaScript (`stet test --js`), which is what a player runs. They pass.

### For the owner to decide

Each of these was seen. README.md allows the first two. The first review's seven questions are still open.

1. **Should a very long run's link fit in a chat message?** The 440-word run's link has over 3,200 characters, and passes 2,000 at about 270 words. Cut at 2,000, it's called damaged and shows nothing, and "Link copied" gives no warning. Only a bot has played that far.
2. **Should P and M work on a keyboard with no Latin letters?** With the keys that a Russian layout sends, P doesn't pause and M doesn't turn the sound off. Escape still pauses.
3. **Should ↓ scroll a long transcript as soon as it shows?** It says "More below", but ↓, Page Down and End do nothing until Tab has been pressed once.
4. **Should Enter resume a run after the help?** It does after a plain pause. But press ? during a run and then Escape, and "Back on air" hasn't the focus, so Enter and Space do nothing. P works.

## What the owner decided

All eleven questions are closed. The first review's 5, 6 and 7 and the second's 3 and 4 were faults, and are mended. The rest stay as they are, and README.md gives their rules.
