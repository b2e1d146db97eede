import test_tabs { css, open_tab, wait }

import ./driving { open_game, slide_to }
import ./fakes { Ear }
import ./samples { exposed_corner, game_after, sample_game }

with test_tabs, Speaker = Ear {}

const launch_pitches: List<F64> = [210.0]
const knock_pitches: List<F64> = [1900.0, 320.0]
const fall_pitches: List<F64> = [380.0]

test "a launch, a knock and a fall are each heard once, in order" {
  tab = open_game(game_after(exposed_corner))
  for _ in 0..35 { tab.press("left") }
  tab.press("space")
  wait(3s)
  expect Speaker.pitches == launch_pitches + knock_pitches + fall_pitches
}

test "nothing is heard while it's muted" {
  tab = open_game(sample_game(0))
  tab.click("Mute")
  for key in ["right", "space"] { tab.press(key) }
  wait(3s)
  expect Speaker.pitches.is_empty()

  tab.click("Mute")
  for key in ["left", "space"] { tab.press(key) }
  expect Speaker.pitches == launch_pitches
}

type Device = mouse | finger | keyboard

test "the first shot after the page loads is heard, however it's taken" {
  tab = open_game(sample_game(0))
  match each(Device.all) {
    :mouse => slide_to(tab, :red, 0.0, 0.0)
    :finger => {
      tab.finger_down(css("#table"), -506.0, 0.0)
      tab.finger_move(css("#table"), -580.0, 0.0)
      tab.finger_up()
    }
    :keyboard => for key in ["right", "space"] { tab.press(key) }
  }

  expect Speaker.pitches == launch_pitches
}

test "muting the sound outlasts a reload" {
  tab = open_tab("/")
  expect tab.attribute("Mute", "aria-pressed") == "false"
  tab.click("Mute")
  tab.reload()
  expect tab.attribute("Mute", "aria-pressed") == "true"
}
