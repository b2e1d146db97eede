# Snap the Rubber Band

A table game for two, or for one against the computer. Take turns to slide five heavy pegs over a
board that's printed with prizes and penalties. Then a rubber band snaps around each player's pegs,
and whatever is inside it scores.

It's a page of HTML and SVG, written in Stet. Stet's pages are experimental, and this one has been
tried only in Chromium. Running it needs Node 22.15 or later, and its tests need Chromium too.

    stet run --watch    # serves it at http://127.0.0.1:8080
    stet test           # runs the tests
    stet prove          # proves the claims
    stet release        # writes the site to site/dist

## Playing

Press anywhere along your rail, **pull back and let go**. A pull that starts out on the paper aims
more finely. On a keyboard, the arrows aim (finely with Shift), W and S move along the rail, Space
shoots and Escape cancels.

**New match** offers a friend or one of three computers, and a choice of table. On a worn table a
peg drifts by up to 9% of its distance, for the computer as for you, and on a polished one it
doesn't. A match lasts as many games as you like, and outlasts a reload but not its tab.

## The rules

1. The players take turns until each has slid five pegs.
2. A band is the smallest convex outline around the centers of its player's surviving pegs.
3. A token scores its whole value only when its center is inside exactly one band.
4. Fewer than three pegs enclose nothing.

SPEC.md leaves these open, so they were decided here:

- A center that's exactly on a band isn't inside it. So pegs in a straight line enclose nothing.
- A peg is lost if its center leaves the paper, or stops short of it.
- Scores can be negative, and equal scores are a draw.
- Each table is the same from both ends, and the players take turns to start a game.

## What's proved

- **The band** (band.stet) is a closed loop from peg to peg, with no peg outside any edge. It
  encloses all that's inside any triangle of its pegs, and nothing beyond any straight line that
  has all the pegs on one side. With fewer than three pegs it encloses nothing. Finding it always
  ends, and never panics. The claims and the code share `turn`, the one-line formula for which side
  of a line a point is on.
- **The score** (scoring.stet) is the sum of the whole values of the tokens that are inside that
  player's band and not the other's. It's 0 with fewer than three pegs. The higher score leads.
- **The game** (game.stet) alternates turns, and takes no shot after the tenth. A lost peg never
  comes back. With the pegs at rest, each band goes around all of its player's surviving pegs and no
  others.
- **The match** (series.stet) goes on to its next game only when this one is over, and the other
  player then starts.

## What's only tested

- That the band goes round just once, with no corner partway along an edge. It's also compared with
  a separate model, on crowded grids and across the board.
- Sliding, knocks and drift, and so which pegs survive and where they stop.
- How tables are printed, and how well the computer plays.
- All that the page draws and says, including the outlines and scores during a slide and the count
  of wins, and its handling of the mouse, touch, keys, reloads and small screens.

No test listens to the sounds.

## The code

It's all in site/src.

| | |
|-|-|
| Rules, with no vars or views | point, side, band, band_proofs, scoring, game, series |
| Other plain functions | vector, shot, slide, surface, pull, layout, computer, snap, frame, paths, words |
| State and timing | play, controls, keys, opponent, motion, sound |
| Views | app, scoreboard, caption, setup, help, and tabletop with the drawings that it imports |

The page uses Stet's look, icons, dialog, tooltips and shortcuts. It leaves out the shortcuts' help
sheet, which would give the arrow keys eight rows, and extra/data_table, since the two-line receipts
at the end are drawn in SVG on the table itself.
