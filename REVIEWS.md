# Reviews

## 2027-01-08, of commit 08b2065

One bug was found. Nothing was wrong in the bands, the scores, the match's rules or the replays.

### Bug: going Back to an earlier visit rewinds the match, and then loses it

**Input.** In one tab of Chromium 156, on the built site:

1. Choose New match, A friend and 4 games, and start it.
2. Go to another page, such as the site's own `/icon.svg`. Return by entering the game's address, as
   a bookmark would. The same match opens, as it should.
3. Play game 1 out, press Next game, and take two shots of game 2.
4. Press the browser's Back twice, which leads to the visit of step 1.
5. Take a shot. Then leave, and open the game's address again.

**The right answer.** Step 4 shows game 2 of 4, two shots in, with game 1 on the scorecard. README.md
says that a match "stays with its tab", that each game counts once, and that there's no swap once the
first shot is taken.

**What it did.** Step 4 shows game 1 of 4 with no pegs down and no wins, gives no warning, and offers
Swap table for a game that has been played. After step 5 the match is game 1, one shot in. The
finished game, its win, its replay and the two later shots are gone from the save.

It's the same when the page in step 2 is on another site, and there a press of Swap table in step 5
lost the match too. Try both kinds of page after a fix: with another site, even a reload at step 4
showed the old match, and a bare HTML page read an old value from `sessionStorage` in the same way.
Going Forward twice, in place of step 5, gets the match back. So does leaving without playing. Plain
leaving and going Back once is fine.

### For the owner to decide

- **Games 2, 4 and 6 of a match have no swap,** though the ticket offers one before any game's first
  shot. README.md asks about this, and it's still open.
- **When the computer starts a Free play game, Swap table is there for only about 1.5 seconds.** That's
  too short to judge a table, and then the choice is again to play it or lose the scorecard.
- **One press of Space can throw away a won match.** Space shoots, and Rematch takes the focus when the
  last count ends. One more Space then wipes the scorecard and its replays, with no question asked.
- **Marks can still hide things.** A label can sit on a peg's center, which happened about 2,300 times
  in 30,000 generated games. On a phone, two neighbors' values can step toward each other and overlap,
  as "+2+5" does in `lively_game(17019, 10)`. Values came about that close 5 times in those games.

### What was tried, and held

- **Against separate models:** the scores of 30,000 generated games, each also saved, read back and
  checked for a replay; 20,000 positions on a coarse grid, with pegs in line, on top of each other and
  on tokens' centers; and 3,000 whole matches with swaps, which grew 342 times. The computer took 600
  shots, at every level and turn, without a panic.
- **In Chromium:** whole games and a match by keys; a pull let go off the table; held keys and capital
  letters; eight swaps while the computer lined up; the ticket's case 7; and 1,200 random steps.
- **Doing it twice:** a double click or tap on Same table again, Close replay or Got it never swapped
  the table, in windows where Swap table appears under the pointer.
- **Size:** with 3,000 games of Free play, loading, swapping, shooting and opening the scorecard each
  took under a second. With the browser's storage full, the page says that it couldn't save.

Other browsers, a real phone and the sound weren't tried.
