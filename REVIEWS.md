# Reviews

## 9 January 2027, at ff6d57d

One small bug, which loses nothing. None was found in the ice, the words or the saving.

### The bug

**Back doesn't return to the ice that a link opened.**

- Input: in Chromium, open `/?ice=9` and crack PIANO. In the same tab, go to `/?ice=10`. Press Back.
- Right answer: Ice 9, with PIANO. That's the address that Back goes to, and README.md says that
  `?ice=9` opens Ice 9. The page does just that if Chromium's back/forward cache is turned off.
- What it did: it showed Ice 10, and changed the history's `?ice=9` to `?ice=10`, so a reload gives Ice 10
  too. A word left in the field on Ice 9, such as TEA, is still there, and Enter cracks it on Ice 10.
  PIANO is still saved.

### For the owner to decide

1. **Should a clue be able to show a slur or a rude word?** On Ice 63, the ice for 4 March 2027, four
   presses of Hint put SPIC in the field, on the way to SPICE. On Ice 162 after ALSO, three give ASS. On
   Ice 270 after REST, TEASE and SLEET, three give TIT, and the page adds "TIT takes 11 breath." Following
   the hints from the start meets SPICE on 22 numbers, ASSET on 28 and TITLE on 37. The ticket allows DIE
   as a clue, but also says that the game should suit a child.
2. **Should the word list lose more?** It still has REDNECK, CRIPPLE, CRETIN, BASTARD, PORN, DICK and TITS.
   None is a hint.
3. **Should the hints always get across?** README.md's figures are right: they run out on 21 numbers and
   miss par on 20. On Ice 80 they stop after EATEN, LADEN and MOST. On Ice 708 there's none at the start,
   and the page suggests Undo with nothing to undo.
4. **Should a link in a new tab move the other tabs?** With TEA typed on Ice 9, open `/?ice=10` in a second
   tab, and close it. The first tab is now on Ice 10, where Enter cracks TEA. Undo takes it back.
5. **Should Enter go on while the whales are still swimming?** README.md says that a press more than half
   a second after the last word goes on to the next leg. Until the card comes, it only shakes the field.
   After SEAS and REASON on leg 1, that's nearly six seconds.
6. **Should Enter crack the word after a click on Sound?** It switches the sound back instead. After a
   click on Hint or Undo, it cracks the word.
7. **May a letter hide a gold dot on the smallest phone?** At 320 by 568, leg 7 starts with one of its six
   gold dots under the R.
8. The word list's license is still unknown.

### What was tried

All but the last was on the built page in Chromium.

- A separate model of the rules, over random games with Undo and reloads on all seven legs and seven
  numbers. It agreed with the page on 2,800 previews, 287 cracks and 25 hints.
- Fifteen kinds of odd or damaged saved text, storage that's full or blocked, a second tab, a frozen tab,
  Back and Forward, and a dozen odd links.
- The day's ice and the streak near midnight in far zones, on a leap day, and outside the range of dates.
- Typing after each button and dialog, a word cracked while a hint is being found, Hint while offline, and
  phones either way up.
- The hints from the start of all 9,999 numbers. Each could be played, and none was a grim word.

Sound, a screen reader and other browsers weren't tried.
