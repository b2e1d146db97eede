# Snap the Rubber Band

A table game for two, or for one against the computer. Take turns to slide five heavy pegs over a
board that's printed with prizes and penalties. Then a rubber band snaps around each player's pegs,
and whatever is inside it scores.

It's a page of HTML and SVG, written in Stet. Running it needs Node 22.15 or later, and its tests
need Chromium too.

    stet run --watch       # serves it at http://127.0.0.1:8080
    stet test --scripts    # runs the tests, and the scripts in test
    stet prove             # proves the claims
    stet release           # writes the site to site/dist

## Playing

Press anywhere along your rail, **pull back and let go**. A pull that starts out on the paper aims
more finely. On a keyboard, the arrows aim and W and S move along the rail, both finely with Shift.
Space shoots and Escape cancels.

**New match** offers a friend or one of three computers, a choice of table, and a length: 2, 4 or 6
games, or Free play, which never ends. A first visit gets 2 games. On a worn table a peg drifts by up
to 9% of its distance, for the computer as for you, and on a polished one it doesn't. Only a press of
Start match starts the new one, and once a match has had a shot, the dialog says that it would be
dropped with its scorecard. **Rematch** drops them too, so it never takes the focus by itself.

**Swap table** puts a newly printed table in place of this one, as often as you like, until the
game's first shot is let go. The button is there only while a swap can be had.

The **scorecard** opens at any time. It lists the finished games, and then each player's wins and
total. Choose a game there to **replay** it, a shot at a time, with the buttons or the left and right
arrows. Escape, Close replay or a reload returns to the game in play.

Where a band crosses a token, the band thins to its exact line, a dot marks the token's center, and
the value steps to the center's side. Where there's little room, it steps along the band, less far or
not at all. The closest calls are labeled "in" or "out". Each label has a stem to its own token's
dot, and keeps clear of the other labels, the other tokens and the values.

## The rules

1. The players take turns until each has slid five pegs.
2. A band is the smallest convex outline around the centers of its player's surviving pegs.
3. A token scores its whole value only when its center is inside exactly one band.
4. Fewer than three pegs enclose nothing.

SPEC.md leaves these open, so they were decided here:

- A center that's exactly on a band isn't inside it. So pegs in a straight line enclose nothing.
- A peg is lost if its center leaves the paper, or stops short of it.
- Scores can be negative, and equal scores are a draw.
- Each table is the same from both ends, and the players take turns to start a game.

### A match

- In a match with a length, each table is played twice running. Red starts its first game, and Blue
  its second.
- The match ends as soon as one player leads by more wins than there are games left. A drawn game is
  used up, and gives no win.
- If wins are level after the last game, the higher total of all the scores takes the match. If those
  are level too, it grows by two games on a new table, as often as needed.
- Rematch starts afresh, with the same opponent, surface and chosen length.
- Nothing gives away a game's result, or the match's, before that game's count is over. So the
  running scores show "?" during the tenth slide, which would end on the result. A reload ends the
  count.
- While a replay is open nobody shoots. A shot that was already taken still counts, and plays out
  behind the replay, unseen and unheard. The scorecard alone doesn't stop the computer.
- A match that was saved before matches had lengths opens as Free play. Its earlier wins are one line
  on the scorecard, with no points, and a game whose shots weren't all kept has no replay. Its games
  are numbered from the one that was in play.

### Swapping a table

- It's still the same game, with the same number and the same player to start.
- A shot that's being lined up is dropped, and the peg goes back to the middle of its rail. The
  computer starts again, and plans for the new table.
- The new table outlasts a reload, and is the one that the game's replay shows.
- There's no swap once the first shot is taken, even if that peg is lost, nor during a replay, nor in
  the second game of a pair. A swap in a pair's first game gives both games the new table. In Free
  play any game can be swapped, even after Same table again.

### Leaving and returning

A match stays with its tab. However you return there, by Back, Forward, a reload or the address, you
get it as you last left it. Another tab has a match of its own, and a duplicated tab starts with a
copy.

### What must always hold

- In a match with a length, both games of a pair have the very same table, and each player starts one
  of them.
- A match is won exactly when, and by whom, its scorecard says. Each game counts once, and none is
  played after that.
- A replay shows just what happened, ends on the scorecard's scores, and never changes the match.
- A swap changes nothing but the tokens of a game that has had no shot.
- A swap is never counted as a game, a win or a turn.
- Leaving the page and returning in the same tab never undoes a shot, a swap or a game.
- A scorecard is dropped only by a choice of Start match or Rematch.
- A value is never written on a different side of a band from its token's center.

## Limits

These are known, and accepted as they are.

- Stet's pages are experimental, and this one has been tried only in Chromium.
- In forced colors, the dots for pegs in hand vanish.
- A label can sit on a peg. On a phone, two neighbors' values can overlap, though rarely.
- When the computer starts a game of Free play, there's about a second and a half in which to swap.
- The page doesn't say that a match stays with its tab, or that a damaged save was dropped.
- Free play keeps every game, at about 1.6 KB each, so a few thousand fill the browser's storage.
- **If storage is full,** a warning above the table says that the page can't save, and you can play
  on for as long as you stay. It goes when a save works, and once dismissed, it waits for a fresh
  failure. If you return and the browser has only an older copy, the page says "This match can't go
  on". Its scorecard and replays still open, but only New match gives a game to play. The visit that
  has the latest play may still be in the tab's history, and plays on if the browser has kept it.
- **Each tab keeps a spare copy** in local storage, since Back can show a page an old session
  storage. A spare outlasts its tab, though no other tab opens it. When local storage fills up, the
  other tabs' spares are cleared, and Back in one of those may then be refused in the same way. Its
  match is still there, by Forward or the address.
- **If the page can store nothing from the start,** as when site data is blocked, it can't even note
  that a copy is old. It warns at once, and a return gives a new match or the last one that was saved.
- **A tab that's duplicated while it shows some other page** can't be told from its original. The two
  have one match between them, until one plays while the other has the game open.

## What's proved

The proofs are about the rules, and not the page that runs them. That the page hands each rule the
right game, at the right time, and shows its answer, is only tested. So is keeping a match from one
visit to the next. Finding a band is proved to end without a panic, and the other rules are proved
for calls that return.

- **A band** (band.stet) encloses a token's center exactly when there's a peg beyond that center in
  every direction. So a center that's on the band is out, and fewer than three pegs enclose nothing.
  The outline goes once round from peg to peg, with no peg outside it and no corner partway along a
  side. The claims about the outline trust two short formulas in the code, `turn` and `progress`. The
  claim about what's enclosed doesn't.
- **A score** (scoring.stet, game.stet) is the sum of the whole values of the tokens that this
  player's surviving pegs surround and the other's don't. The higher score leads.
- **A game** (game.stet) starts with five pegs each, alternates turns, and takes no shot after the
  tenth. Each new peg is its shooter's, and a lost peg never comes back.
- **A shot** (game.stet, slide.stet) leaves each peg where its slide ends, to the nearest whole unit,
  and loses just those that fall in that slide. A peg on the table that isn't knocked is neither moved
  nor lost. The slide itself is only tested: that the peg goes where it was sent, that pegs knock just
  when they touch, and that a peg falls only when it's off the paper.
- **During a slide** (phase.stet), each band goes around just those of its pegs that are on the board
  at that moment, and the running score is what those bands would get. The slide ends on the very
  bands that are then scored.
- **The final count** (scoring.stet, phase.stet) lists each token that's inside exactly one band,
  once, and no other. It starts at 0, adds one token at each step, and ends on the game's score. A
  receipt's prizes and penalties are those of the tokens so far, and add up to that score. The higher
  score wins, but only once the count is over.
- **A match** (series.stet) can go on to its next game exactly when this one is over and nobody has
  won the match. The other player then starts, and the opponent, surface and length stay the same.
  Outside Free play, both games of a pair have the same tokens, Red starts the first and Blue the
  second, and no game follows the one that won the match. That each pair gets a fresh table, and that
  Rematch keeps your choices, are only tested.
- **A swap** (series.stet) is allowed exactly when both players still have five pegs in hand and the
  game isn't the second of a pair. It changes the tokens and nothing else: not the scorecard, the
  game's number or whose turn it is. One that's refused changes nothing. That the new tokens are a
  fresh table, and that there's no swap during a replay, are only tested.
- **The scorecard** (series.stet, scorecard.stet) has each finished game once, in order, with who
  started and both scores. A player's wins are the games in which they scored more, plus any that came
  with an older save, and their total is the sum of their scores. The latest game isn't listed, and
  can't decide the match, until its count is over.
- **A match's winner** (scorecard.stet) is whoever leads by more wins than there are games left. If
  wins are level after the last game, it's whoever has the higher total. If those are level too, and
  only then, the match grows by two games. Nobody loses a match in which they won more games, no match
  is left with neither a winner nor a game to play, and Free play has no winner.
- **A replay** (replay.stet) opens on the empty table, and takes the game's shots again. Each step
  gives that shot's slide and the table that it left, and the tenth ends on the game that was scored.
  A finished game has a replay exactly when its kept shots lead to its pegs, which is checked each
  time that one is offered. That every game played on this page passes that check is proved for a game
  by itself, and only tested within a match.
- **A label** (labels.stet) says "in" exactly when that band encloses that token's center, and any
  two labels are at least a label's width apart. That every closest call gets one, and that it's
  plainly by its own token, are only tested.
- **A value's place** (value_place.stet) is inside just those bands that its token's center is inside.
  That it steps off the dot, stays by its token and is drawn at that place are only tested.
- **A new table** (layout.stet) has 24 tokens, each with a twin of the same value straight across the
  middle.
- **A polished table** (surface.stet) leaves a shot exactly as it was aimed.

## What's only tested

- The physics. In generated games, pegs change course only when they touch, never pass through each
  other, and fall just when they're off the paper. A peg that meets nothing stops where it was sent,
  and every slide ends. How hard pegs rebound is checked on a few examples.
- That a worn table's drift is up to 9%, for the computer too, and that tokens keep apart.
- That the computer plays at the chosen level, and that each level beats the one below.
- That the page's phase belongs to its game: the slide on show is of the latest shot, and nothing
  snaps before the tenth. A `tested claim` in play.stet checks that as the page tests run.
- That a slide is shown to its very end.
- That the page's replay matches the slide as it was played, frame for frame, that nobody shoots while
  it's open, and that it leaves the match alone. It works on its own copy of the game.
- That a swap drops an aim, makes the computer plan again, outlasts a reload and shows in the replay,
  and that the table stays put as the button comes and goes.
- Which tokens are close calls, and where their marks go. In generated games, and where both bands
  cross the most crowded tokens, each label is nearer to its own token than to any other, and covers
  no other token and no value.
- All that the page draws and says, since no proof reaches a view. The final scores, receipts and
  verdict are read back on twenty generated games and compared with a separate model, and four more
  games are followed through each step of the count.
- The page's handling of the mouse, touch, keys and reloads, and that nothing overlaps in windows as
  small as 320 by 568 and 568 by 280, with a mouse or a touch screen, and with the warning up. Every
  button's text has a contrast of at least 4.5, in light and dark mode.
- That a tab gets its match back as it left it. Scripts try that in an ordinary Chromium, on random
  walks through the history, with duplicated tabs, with storage really full and after a crash.
- That only Start match and Rematch drop a scorecard. The tests try six keys on each control of New
  match, and random steps at the end of a match.
- That a launch, a knock, a fall and a match's fanfare are sent to the speaker, and nothing is while
  it's muted. No test listens to the snap, the count or the browser's own audio.
- That a saved match is checked as it's read, for places on the board, tokens' values, at most ten
  pegs, the pairing, and no game after it was won. One that fails gives a new match. An older page's
  match still opens.

## The code

It's all in site/src, and the scripts that drive Chromium are in test.

| | |
|-|-|
| Rules, with no vars or views | point, side, band, scoring, slide, game, scorecard, series, replay, phase |
| Their longer proofs | band_proofs, slide_proofs |
| Other plain functions | vector, shot, surface, pull, layout, computer, snap, close_call, value_place, labels, frame, paths, words |
| State and timing | play, keeping, this_tab, playback, scene, controls, keys, opponent, motion, slide_show, sound |
| Ports, which tests replace | seeds, speaker |
| Views | app, scoreboard, caption, warning, replay_bar, scoresheet, setup, help, and tabletop with the drawings that it imports |

The page uses Stet's look, icons, dialog, tooltips and shortcuts, and extra/data_table for the
scorecard. It leaves out the shortcuts' help sheet, which would give the arrow keys eight rows. The
two-line receipts at the end of a game aren't data tables, since they're drawn in SVG on the table
itself. The warning isn't a toast, which would float over the game, nor one of Stet's notices, which
don't hear of a spare that can't be saved.
