# Snap the Rubber Band

This is a table game for two, or for one against the computer. You take turns to slide five heavy
pegs over a board that's printed with prizes and penalties. Then a rubber band snaps around each
player's pegs, and whatever is inside it scores. A far peg gains ground but risks a penalty, and a
good knock can collapse your rival's corner.

## Starting it

The game is a web page of HTML and SVG, written in Stet. With Stet and Node 22.15 or later, run this
in the project's folder, and open http://127.0.0.1:8080.

    stet run --watch

## Playing a first game

A first visit opens on a match of 2 games against the Regular computer, and it's your shot. Press
anywhere along your rail, **pull back and let go**. A pull that starts out on the paper aims more
finely. Try to surround the gold tokens, and leave out the black ones.

On a keyboard, the arrows aim, and W and S move your peg along the rail. Hold Shift for finer steps.
Space shoots, and Escape cancels.

Here's a whole game to try, in a window that's wider than it is tall. Press **New match**, choose **A
friend** and **Polished**, and press **Start match**. Then take these shots in turn. Press Space after
each one, and wait for the peg to stop.

| Round | Red presses | Blue presses |
|-|-|-|
| 1 | ← 2 times | → 2 times |
| 2 | W 8 times, ← 2 times | S 8 times, → 2 times |
| 3 | S 8 times, ← 2 times | W 8 times, → 2 times |
| 4 | W 8 times, ← 12 times | S 8 times, → 12 times |
| 5 | S 8 times, ← 12 times | W 8 times, → 12 times |

Each band snaps into a rectangle, and the tokens inside are counted. The page says "It's a draw",
since Blue has copied Red and every table is the same from both ends. Press **Next game**, and try to
do better.

## The rules

### A game

1. The players take turns until each has slid five pegs.
2. A peg is lost if its center leaves the paper, or stops short of it.
3. A band is the smallest convex outline around the centers of its player's surviving pegs.
4. A token scores its whole value only when its center is inside exactly one band. A center that's
   exactly on a band isn't inside it.
5. Fewer than three pegs enclose nothing, and nor do pegs in a straight line.
6. The higher score wins. Scores can be negative, and equal scores are a draw.

A table has 24 tokens, each with a twin of the same value straight across the middle. On a worn table
a peg drifts by up to 9% of its distance, for the computer as for you, and on a polished one it doesn't.

Where a band crosses a token, the band thins to its exact line, a dot marks the token's center, and
the value steps away from the band. Where there's little room, it steps along the band, less far or
not at all. The closest calls are labeled "in" or "out". Each label has a stem to its own dot, and
keeps clear of the other labels, the other tokens and the values.

Nothing gives away a result until the game's count is over, so the scores show "?" during the tenth
slide. A reload ends the count.

### A match

**New match** offers a friend or one of three computers, a worn or polished table, and a length of 2,
4 or 6 games. It also offers Free play, which never ends. The players take turns to start a game,
beginning with Red.

The match ends as soon as one player leads by more wins than there are games left. A drawn game is
used up, and gives no win. If wins are level after the last game, the higher total of all the scores
takes the match. If those are level too, it grows by two games on a new table, as often as needed.

**Rematch** starts afresh, with the same opponent, surface and chosen length, and never takes the
focus by itself. Once a match has had a shot, New match warns that its scorecard would be dropped.

The **scorecard** opens at any time, and doesn't stop the computer. It lists the finished games, and
each player's wins and total. Choose a game there to **replay** it, a shot at a time, with the buttons
or the left and right arrows. Escape, Close replay or a reload returns to the game in play. Nobody
shoots during a replay. A shot that was already taken still counts, and plays out behind it, unseen
and unheard.

### Swapping the table

**Swap table** prints a new table, as often as you like, until the game's first shot is let go. A shot
that's being lined up is dropped, its peg goes back to the middle of the rail, and the computer plans
again. The button isn't there during a replay, or in the second game of a pair, which keeps the first
one's table. In Free play any game can be swapped, even after Same table again.

### Leaving and returning

A match stays with its tab, whether you return by Back, Forward, a reload or the address. Another tab
has a match of its own, and a duplicated tab starts with a copy. A save that's damaged, or that breaks
the rules, gives a new match.

A match that was saved before matches had lengths opens as Free play, numbered from the game that was
in play. Its earlier wins are one line on the scorecard, with no points, and a game whose shots weren't
all kept has no replay.

### What must always hold

- In a match with a length, the games come in pairs. Both games of a pair have the very same table,
  and each player starts one of them.
- A match is won exactly when, and by whom, its scorecard says. Each game counts once, and none is
  played after that.
- A replay shows just what happened, ends on the scorecard's scores, and never changes the match.
- A swap changes nothing but the tokens of a game that has had no shot. It's never counted as a game,
  a win or a turn.
- Leaving the page and returning in the same tab never undoes a shot, a swap or a game.
- A scorecard is dropped only by a choice of Start match or Rematch.
- A value is never written on a different side of a band from its token's center.

## Limits

These are known, and accepted as they are.

- Stet's pages are experimental, and this one has been tried only in Chromium.
- In forced colors, the dots for pegs in hand vanish.
- A label can sit on a peg. On a phone, two neighbors' values can overlap, though rarely.
- When the computer starts a game of Free play, there's about a second and a half in which to swap.
- The page doesn't say that a match stays with its tab, or that a damaged save was dropped.
- Free play keeps every game, at about 1.6 KB each, so a few thousand fill the browser's storage.
- If storage is full, a warning above the table says that the page can't save, and you can play on
  for as long as you stay. It goes when a save works, and once dismissed, it waits for a fresh
  failure. If you return and the browser has only an older copy, the page says "This match can't go
  on". Its scorecard and replays still open, but only New match gives a game to play. The visit that
  has the latest play may still be in the tab's history, and plays on if the browser has kept it.
- Each tab keeps a spare copy of its match in local storage, which outlasts the tab, though no other
  tab opens it. When local storage fills up, the other tabs' spares are cleared, and Back in one of
  those may then be refused in the same way. Its match is still there, by Forward or the address.
- If the page can store nothing from the start, as when site data is blocked, it can't even note that
  a copy is old. It warns at once, and a return gives a new match or the last one that was saved.
- A tab that's duplicated while it shows some other page can't be told from its original. The two
  have one match between them, until one plays while the other has the game open.

## What's proved

The proofs cover the rules, and not the page that runs them. Finding a band is proved to end without a
panic, and the rest is proved for calls that return.

- **Bands and scores** follow rules 3 to 6 above, for any pegs and tokens. The score on show follows
  the pegs during a slide, and the count adds each scoring token once and ends on the game's score.
  The claims about a band's corners trust two short formulas, `turn` and `progress`, but those about
  what it encloses don't.
- **A game** gives each player five shots in turn. A shot leaves each peg where its slide ends, loses
  just those that fall, and leaves alone any that isn't knocked. A lost peg never comes back.
- **A match** is paired, won and lengthened by the rules above. Its scorecard has each finished game
  once, and only when its count is over. Nobody loses a match in which they won more games.
- **A swap** is allowed exactly when the game has had no shot and isn't the second of a pair, and it
  changes only the tokens.
- **A replay** takes the same shots again, and ends on the game that was scored. That the kept shots
  lead there is checked each time that a replay is offered.
- **A label** says "in" exactly when its band encloses the center, and is placed at least a label's
  width from any other. A value's place is inside just the bands that its token's center is.
- **A new table** has its 24 tokens in twins, and a polished one leaves a shot as it was aimed.

## What's only tested

- **The slides** are tested on generated games, for where pegs go, knock and fall. How hard they
  rebound is checked on a few examples. A worn table's drift and the spacing of tokens are tested too.
- **The computer** plays at the chosen level, and each level beats the one below.
- **The page** hands each rule the right game at the right time, and shows its answer. That includes
  fresh tables, Rematch, what drops a scorecard, and all that happens around a swap or a replay. Its
  scores are compared with a separate model, and the first game above is played as it's written.
- **The marks** go on the right tokens, and each label and value stays by its own.
- **The controls** work by mouse, touch and keys. Nothing overlaps in windows as small as 320 by 568
  and 568 by 280, and every button's text has a contrast of at least 4.5.
- **A match is kept** through reloads, random walks through the history, duplicated tabs, full storage
  and a crash. Older saves open, and damaged ones don't.
- **The sounds** of a launch, a knock, a fall and a fanfare are sent to the speaker unless it's muted.
  No test listens to the snap, the count or the browser's own audio.

## Working on it

    stet test --scripts    # runs the tests and the scripts in test, which need Chromium
    stet prove             # proves the claims
    stet release           # writes the site to site/dist

The code is in site/src. It calls a match a `Series`, since `match` is a keyword.

| | |
|-|-|
| Rules, with no vars or views | point, side, band, scoring, slide, game, scorecard, series, replay, phase |
| Their longer proofs | band_proofs, slide_proofs |
| A token's marks | marks, close_call, value_place, labels |
| Other plain functions | vector, shot, surface, pull, layout, computer, snap, frame, paths, words |
| State and timing | play, playback, scene, controls, keys, opponent, motion, slide_show, sound |
| Keeping a match | keeping, own_copy, spare, this_tab, and stored, which lists every stored key |
| Ports, which tests replace | seeds, speaker |
| Views | app, scoreboard, caption, warning, replay_bar, scoresheet, setup, help, and tabletop with the drawings that it imports |
| Tests of the whole page | fitting, series_on_page, swap |
| What the tests share | samples, model, driving, fakes |

Each other file of tests is named for the module that it tests.

The page uses Stet's look, icons, dialog, tooltips and shortcuts, and extra/data_table for the
scorecard. It leaves out the shortcuts' help sheet, which would give the arrow keys eight rows. The
two-line receipts at the end of a game aren't data tables, since they're drawn in SVG on the table
itself. The warning isn't a toast, which would float over the game, nor one of Stet's notices, which
don't hear of a spare that can't be saved.
