import test_tabs { css, wait }

import ./driving { open_game, saved_series, slide_to }
import ./samples { at, sample_game }

with test_tabs

test "after the last shot, the bands snap around the outermost pegs" {
  tab = open_game(sample_game(9))
  expect tab.is_visible("This is the last shot. Then the bands snap.")
    and tab.count(css(".band")) == 0
  slide_to(tab, :blue, 100.0, 300.0)
  wait(10s)
  expect tab.attribute(css(".red .rubber"), "d")
    == "M -300.0,-200.0 20.0,-310.0 100.0,30.0 -300.0,200.0 Z"
  expect tab.attribute(css(".blue .rubber"), "d")
    == "M -100.0,-30.0 300.0,-140.0 300.0,140.0 100.0,300.0 Z"

  slide_to(tab, :red, -400.0, 0.0)
  expect tab.count(css(".peg")) == 10
}

test "on a worn table, the pegs drift from where they're aimed" {
  tab = open_game(sample_game(0), surface: :worn)
  aims = [at(200, -250), at(-200, -80), at(200, 80), at(-200, 250)]
  for id, aim in aims {
    slide_to(tab, if id % 2 == 0 { :red } else { :blue }, F64(aim.x), F64(aim.y))
  }

  after = saved_series(tab)
  misses = List.filled_by(aims.size, id => {
    peg = after.game.pegs[id] else panic("a peg was lost")
    F64(peg.x - aims[id].x).hypot(F64(peg.y - aims[id].y))
  })

  // Each was sent 706, and 9% of that is about 64.
  expect misses.all(miss => miss < 65.0) and misses.any(miss => miss > 20.0)
}
