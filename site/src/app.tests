import test_tabs { becomes_true, css, open_tab, wait }

import ./driving { caption, open_game }
import ./samples { sample_game }

with test_tabs

test "the first game in README.md goes as it says" {
  set_time_limit(120s)
  tab = open_tab("/")
  tab.set_frame_rate(10)
  for target in ["New match", css("#friend"), css("#polished"), "Start match"] { tab.click(target) }
  rounds = [
    ("w", "s", 0, 2), ("w", "s", 8, 2), ("s", "w", 8, 2), ("w", "s", 8, 12), ("s", "w", 8, 12),
  ]

  for (reds_way, blues_way, along_rail, shorter) in rounds {
    for (way, arrow) in [(reds_way, "left"), (blues_way, "right")] {
      for _ in 0..along_rail { tab.press(way) }
      for _ in 0..shorter { tab.press(arrow) }
      tab.press("space")
      wait(3s)
    }
  }

  expect becomes_true(10s, () => caption(tab) == ["It’s a draw", "Next game"])
  expect tab.attribute(css(".red .rubber"), "d")
    == "M -240.0,-160.0 -40.0,-160.0 -40.0,160.0 -240.0,160.0 Z"
  expect tab.attribute(css(".blue .rubber"), "d")
    == "M 40.0,-160.0 240.0,-160.0 240.0,160.0 40.0,160.0 Z"
}

test "clicking, typing and reloading at random doesn't break it" {
  set_time_limit(120s)
  open_game(sample_game(each(0, 9, 10)), surface: :worn).run_random_steps(40)
}
