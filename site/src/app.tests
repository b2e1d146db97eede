import test_tabs
import ./driving { open_game }
import ./samples { sample_game }

with test_tabs

test "clicking, typing and reloading at random doesn't break it" {
  set_time_limit(120s)
  open_game(sample_game(each(0, 9, 10)), surface: :worn).run_random_steps(40)
}
