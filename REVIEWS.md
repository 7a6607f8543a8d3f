# Reviews

## 9 January 2027, at ff6d57d

One small bug, which loses nothing. None was found in the ice, the words or the saving.

### The bug

**Back doesn't return to the ice that a link opened.**

- Input: in Chromium, open `/?ice=9` and crack PIANO. In the same tab, go to `/?ice=10`. Press Back.
- Right answer: Ice 9, with PIANO. That's the address that Back goes to, and README.md says that
  `?ice=9` opens Ice 9. The page does just that if Chromium's back/forward cache is turned off.
- What it did: it showed Ice 10, and changed the history's `?ice=9` to `?ice=10`, so a reload gives Ice 10
  too. A word left in the field on Ice 9, such as TEA, is still there, and Enter cracks it on Ice 10.
  PIANO is still saved.

### For the owner to decide

1. **Should a clue be able to show a slur or a rude word?** On Ice 63, the ice for 4 March 2027, four
   presses of Hint put SPIC in the field, on the way to SPICE. On Ice 162 after ALSO, three give ASS. On
   Ice 270 after REST, TEASE and SLEET, three give TIT, and the page adds "TIT takes 11 breath." Following
   the hints from the start meets SPICE on 22 numbers, ASSET on 28 and TITLE on 37. The ticket allows DIE
   as a clue, but also says that the game should suit a child.
2. **Should the word list lose more?** It still has REDNECK, CRIPPLE, CRETIN, BASTARD, PORN, DICK and TITS.
   None is a hint.
3. **Should the hints always get across?** README.md's figures are right: they run out on 21 numbers and
   miss par on 20. On Ice 80 they stop after EATEN, LADEN and MOST. On Ice 708 there's none at the start,
   and the page suggests Undo with nothing to undo.
4. **Should a link in a new tab move the other tabs?** With TEA typed on Ice 9, open `/?ice=10` in a second
   tab, and close it. The first tab is now on Ice 10, where Enter cracks TEA. Undo takes it back.
5. **Should Enter go on while the whales are still swimming?** README.md says that a press more than half
   a second after the last word goes on to the next leg. Until the card comes, it only shakes the field.
   After SEAS and REASON on leg 1, that's nearly six seconds.
6. **Should Enter crack the word after a click on Sound?** It switches the sound back instead. After a
   click on Hint or Undo, it cracks the word.
7. **May a letter hide a gold dot on the smallest phone?** At 320 by 568, leg 7 starts with one of its six
   gold dots under the R.
8. The word list's license is still unknown.

### What was tried

All but the last was on the built page in Chromium.

- A separate model of the rules, over random games with Undo and reloads on all seven legs and seven
  numbers. It agreed with the page on 2,800 previews, 287 cracks and 25 hints.
- Fifteen kinds of odd or damaged saved text, storage that's full or blocked, a second tab, a frozen tab,
  Back and Forward, and a dozen odd links.
- The day's ice and the streak near midnight in far zones, on a leap day, and outside the range of dates.
- Typing after each button and dialog, a word cracked while a hint is being found, Hint while offline, and
  phones either way up.
- The hints from the start of all 9,999 numbers. Each could be played, and none was a grim word.

Sound, a screen reader and other browsers weren't tried.

## 9 January 2027, again, at e14f419

This one looked where the first didn't: at the browser and the device round the game. It found four bugs,
all in how the page is shown. None loses progress. The bug and the questions above still stand.

### The bugs

**1. The ice and the land vanish when the browser's graphics restart.**

- Input: open `/?ice=9` in Chromium with an accelerated canvas, and restart its GPU process, as a driver's
  reset or a phone that's short of memory can. Here the flags were `--enable-gpu --use-gl=angle
  --use-angle=swiftshader --enable-unsafe-swiftshader --ignore-gpu-blocklist --enable-gpu-rasterization`,
  and the restart was the DevTools command `Browser.crashGpuProcess`.
- Right answer: the same picture as before, once the browser has restored the canvas. The ice hasn't changed,
  and a slab leaves only when it's cut off.
- What it did: it drew the letters, dots and whales on open sea, with no ice, shore or island, and no message.
  They were still gone after 30 seconds, and typing a word didn't bring them back. Cracking one did, and so
  did resizing the window. It doesn't happen without acceleration, which headless Chromium lacks by default.

**2. In a high-contrast theme, stars that weren't earned look earned, and Sound can't be seen.**

- Input: turn on forced colors, light or dark (here by emulating `forced-colors: active`). With nothing saved,
  crack SEAS, LIP, OAT and REASON on leg 1, for 71 breath.
- Right answer: two stars on the card, since par is 70, and none under legs 2 to 7.
- What it did: the card showed three identical solid stars, above "Cross in 70 for a third star." Each leg that
  had never been played showed three as well. The Sound button was a blank space, and so was the breath bar.

**3. On a small phone, the field hides the end of the word.**

- Input: on a touch screen of 320 by 568, crack SEAS on leg 1, and tap Hint six times.
- Right answer: the field shows REASON. README.md says that the field fits a phone of that size, and that the
  word that's cracked is the one in the field.
- What it did: it showed "REAS…", so the last letters that are tapped or erased can't be seen there. It's the
  same at 667 by 375. At 640 by 360 it showed "REA…", and even the five letters of HEARD don't fit. The message
  does give the whole word. REASON fits at 568 by 320, and at 360 by 640.

**4. On a tablet, Hint lies over the edge of Crack.**

- Input: on a touch screen of 1024 by 768, type SEAS on leg 1, and tap Crack 2 pixels inside its right edge.
- Right answer: SEAS is cracked.
- What it did: it pressed Hint, which replaced SEAS with E. The buttons overlap by 4 pixels there, and by 16 at
  a width of 1001. They don't at 1000 or 1040, or with a mouse.

### For the owner to decide

1. **Should the game fit a small phone whose text is set larger?** At 320 by 568 with a default font of 24
   pixels, the page has to be scrolled to reach the field, and leg 1 and Daily ice run off its sides.
2. **Should Enter go on from the card after a stray letter?** One letter typed while the card shows takes the
   focus to the field, and Enter then no longer goes on to the next leg. That's akin to question 5 above.

### What was tried

All of it was on the released page in Chromium, with phones and tablets emulated. Nothing else went wrong.

- Sound, by measuring its output: it peaked at 0.38 of full scale, and Sound stops it in mid-crack. No new sound
  begins after Undo, or after muting in another tab. The game also plays with no audio, and hints with no worker.
- Playing by the keyboard alone, a phone keyboard's composed text, letters such as ß and ı, and a paste of
  200,000 letters. The names and states in the accessibility tree were right.
- A tap on every spot of five charts, on four screens: all 512 gave the letter that was drawn.
- Double clicks and taps on the card's and the dialogs' buttons, and the card arriving behind a dialog.
- Copy result with the real clipboard, allowed and refused. Storage that's cleared by another tab, or full,
  which the page does report.
- About 190 window sizes, resizing in mid-crack, 200 changes of leg in one visit, and the letters with the most
  routes, such as EEEEEEE, which took 0.13 seconds on a processor slowed four times.
- The word list, against the everyday words, their plurals and other common words.

Nobody has yet listened to the sounds, or used a real screen reader, a real phone or another browser.
