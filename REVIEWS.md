# Reviews

## 2027-01-08, of commit 08b2065

One bug was found. Nothing was wrong in the bands, the scores, the match's rules or the replays.

### Bug: going Back to an earlier visit rewinds the match, and then loses it

**Input.** In one tab of Chromium 156, on the built site:

1. Choose New match, A friend and 4 games, and start it.
2. Go to another page, such as the site's own `/icon.svg`. Return by entering the game's address, as
   a bookmark would. The same match opens, as it should.
3. Play game 1 out, press Next game, and take two shots of game 2.
4. Press the browser's Back twice, which leads to the visit of step 1.
5. Take a shot. Then leave, and open the game's address again.

**The right answer.** Step 4 shows game 2 of 4, two shots in, with game 1 on the scorecard. README.md
says that a match "stays with its tab", that each game counts once, and that there's no swap once the
first shot is taken.

**What it did.** Step 4 shows game 1 of 4 with no pegs down and no wins, gives no warning, and offers
Swap table for a game that has been played. After step 5 the match is game 1, one shot in. The
finished game, its win, its replay and the two later shots are gone from the save.

It's the same when the page in step 2 is on another site, and there a press of Swap table in step 5
lost the match too. Try both kinds of page after a fix: with another site, even a reload at step 4
showed the old match, and a bare HTML page read an old value from `sessionStorage` in the same way.
Going Forward twice, in place of step 5, gets the match back. So does leaving without playing. Plain
leaving and going Back once is fine.

### For the owner to decide

- **Games 2, 4 and 6 of a match have no swap,** though the ticket offers one before any game's first
  shot. README.md asks about this, and it's still open.
- **When the computer starts a Free play game, Swap table is there for only about 1.5 seconds.** That's
  too short to judge a table, and then the choice is again to play it or lose the scorecard.
- **One press of Space can throw away a won match.** Space shoots, and Rematch takes the focus when the
  last count ends. One more Space then wipes the scorecard and its replays, with no question asked.
- **Marks can still hide things.** A label can sit on a peg's center, which happened about 2,300 times
  in 30,000 generated games. On a phone, two neighbors' values can step toward each other and overlap,
  as "+2+5" does in `lively_game(17019, 10)`. Values came about that close 5 times in those games.

### What was tried, and held

- **Against separate models:** the scores of 30,000 generated games, each also saved, read back and
  checked for a replay; 20,000 positions on a coarse grid, with pegs in line, on top of each other and
  on tokens' centers; and 3,000 whole matches with swaps, which grew 342 times. The computer took 600
  shots, at every level and turn, without a panic.
- **In Chromium:** whole games and a match by keys; a pull let go off the table; held keys and capital
  letters; eight swaps while the computer lined up; the ticket's case 7; and 1,200 random steps.
- **Doing it twice:** a double click or tap on Same table again, Close replay or Got it never swapped
  the table, in windows where Swap table appears under the pointer.
- **Size:** with 3,000 games of Free play, loading, swapping, shooting and opening the scorecard each
  took under a second. With the browser's storage full, the page says that it couldn't save.

Other browsers, a real phone and the sound weren't tried.

## 2027-01-08, a second review, of commit 9a0f9a1

This one looked where the first didn't. It found two small bugs, both in what's drawn, and neither
changes a score. The code is as it was, so the bug with Back is still open, and is worse than either.

### Bug: the warning that it can't save hides Next game, and its Dismiss can't be seen

**Input.** In Chromium, block sites from saving data, open the built site, and play game 1 out. The
window can be 1280 by 800 or 390 by 664. Full storage, which README.md says that a long Free play
leads to, does the same.

**The right answer.** The page says that it can't save, the warning has a button that can be read, and
it's plain how to go on. README.md says that nothing overlaps.

**What it did.** The warning stays over the line under the table, and hides the verdict and Next game.
On the phone it hides Swap table too. Its Dismiss is cream on off-white and all but invisible, with the
browser in light or dark mode, so the game looks stuck. Pressing that blank spot does clear it, and
scrolling the page down uncovers the line.

### Bug: a token's value can step to the wrong side of a band

**Input.** Places are measured from the middle of the board, as in the ticket's case 7.

1. A narrow band. Red's pegs are at (300, 0), (−300, −30) and (−300, 30), and a +5 is at (180, 0).
2. Two bands over one token, from a game against the Shark. Red's pegs are at (−408, 123),
   (−302, −325), (−61, −247), (0, 188) and (−352, 334). Blue's are at (−337, −274), (335, −320),
   (174, 272) and (−307, 278). A −4 is at (−339, −125).

**The right answer.** README.md says that where a band crosses a token, "the value steps to the
center's side". So the +5 is written inside Red's band, and the −4 inside Red's and outside Blue's.

**What it did.** The "+5" is at (179, 22), wholly outside the band that scores it. The "−4" is at
(−318, −120), inside both bands, where it would count for nobody, though Red is charged for it. The
dots, labels and scores are right, so the marks contradict each other. At the end of 307 games, 65 had
a value whose middle was on the wrong side of a band, and in 20 it was 10 units or more over.

### For the owner to decide

- **Enter twice on New match wipes the match.** The first press opens the dialog, and the second starts
  a new match. Game 3 of 4 and its scorecard were gone for good. The dialog doesn't say that they will be.
- **A match can't be had back in a new tab,** as README.md says, so closing its tab drops even a long
  Free play. The page itself never says so. A save that's cut short also gives a new match with no word.
- **With forced colors,** as in Windows' high contrast, the dots for pegs in hand vanish, and nothing
  else shows how many shots are left.

### What was tried, and held

All of it was on the released site, in Chromium.

- **307 whole games by mouse and touch,** with a friend and two computers, on both surfaces, in four
  windows, and with reloads in mid-slide. The scores, receipts, wins and totals matched a separate
  model. About 2,300 shots went where they were pulled, within the drift, and ended where a simulation
  in small steps did. Half of them moved another peg.
- **A long scorecard:** swipes, the wheel and Tab each got through 120 games. Of 307, 16 replays from
  all along the list ended on their own scores, and left the save alone.
- **An older page's own saves,** made by a build of e6acaae before, during and after a game, kept their
  games and wins.
- **Interruptions:** a match that ends behind each dialog, keys inside dialogs, a dialog over a replay,
  turning the phone during a pull and a slide, going to another tab, and a pull with all text selected.
- **Sound:** the browser's audio runs from the first shot, by mouse or touch, even if the first key was
  Shift or Escape. Nobody listened to it.
- **Slow and still:** with the processor slowed six times, the Shark held the page up for 0.2 seconds
  at most. With reduced motion, the winner's banner still leaves.

Other browsers, a real phone and a screen reader weren't tried.
