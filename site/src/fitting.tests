// That the page fits every window, with nothing overlapping.
import test_tabs { BoundingBox, BrowserTab, css, open_tab, wait }

import ./computer { Level }
import ./driving { expect_to_fit, open_replay, open_series }
import ./samples { free_play, game_after, sample_tokens, series_after, ten_places }
import ./scorecard { Length }
import ./scoring { Token }
import ./side { Side }

with test_tabs

test "the table stands up on a phone, and fits" {
  tab = open_tab("/")
  tab.resize(390, 800)
  box = tab.bounding_box(css("#table"))
  expect box.height > box.width > 320.0 and box.y + box.height <= 800.0
  expect not tab.overflows_horizontally(css("html"))
}

// It has the longest name, and once the pegs are down, the widest scores.
fn open_crowded_series(shots: Size, is_touched: Bool = false) -> BrowserTab {
  tokens = sample_tokens.map(token => Token { ..token, value: -9 })
  series = free_play(
    game_after(ten_places[..shots], tokens),
    computer: Level.regular,
    surface: :worn,
    earlier_winners: List.filled_by(24, i => Side.all[i % 2]),
  )

  open_series(series, is_touched: is_touched)
}

// These take in phones with the browser's bars showing, and each side of each change of layout.
const windows = [
  (320, 568), (360, 640), (383, 660), (384, 660), (390, 760), (479, 800), (480, 800), (500, 500),
  (568, 280), (568, 320), (667, 331), (844, 300), (844, 335), (844, 336), (844, 360), (700, 511),
  (700, 512), (820, 1100), (991, 700), (992, 700), (1280, 800),
]

const parts = "h1, .which-game, button:not([role=alert] *), small, #table, footer p, [role=alert]"

fn expect_all_to_fit(tab: BrowserTab) {
  for (width, height) in windows {
    tab.resize(width, height)
    expect (width, height, tab.overflows_horizontally(css(".player, .title, footer")))
      == (width, height, false)
    for scores in [".player", ".who b, .hand, .wins, .score"] {
      expect_to_fit(tab.bounding_boxes(css("{parts}, {scores}")), width, height)
    }
  }
}

test "nothing overlaps anything else or runs off the screen, in any window" {
  set_time_limit(120s)
  expect_all_to_fit(open_crowded_series(each(0, 6, 10), is_touched: each(false, true)))
}

test "the wins badge keeps clear of the pegs in hand, and of the table" {
  set_time_limit(120s)
  tab = open_crowded_series(6)
  for (width, height) in windows {
    tab.resize(width, height)
    others = tab.bounding_boxes(css(".hand, #table"))
    for badge in tab.bounding_boxes(css(".wins")) {
      with_room = BoundingBox {
        x: badge.x - 4.0,
        y: badge.y - 4.0,
        width: badge.width + 8.0,
        height: badge.height + 8.0,
      }

      expect (width, height, others.filter(box => box.overlaps(with_room))) == (width, height, [])
    }
  }
}

test "a match that has grown, and one that's won, fit every window too" {
  set_time_limit(120s)
  series = series_after(:two, [(-10, -27), (-27, each(-10, -9))], computer: Level.regular)
  expect_all_to_fit(open_series(series, is_touched: true))
}

test "Swap table fits every window, and the table stays put when it goes" {
  set_time_limit(120s)
  (games, is_touched) = each((1, false), (1, true), (2, true))
  scores = [(-27, -27), (0, 0)][..games]
  tab = open_series(
    series_after(if games == 1 { :six } else { :free }, scores, 0, computer: Level.regular),
    is_touched: is_touched,
  )

  expect tab.is_visible(if games == 1 { "Your shot" } else { "Computer’s shot" })
  expect_all_to_fit(tab)
  expect tab.is_visible("Swap table")
  before = table_in_each_window(tab)
  for key in ["right", "space"] { tab.press(key) }
  wait(5s)
  expect not tab.is_visible("Swap table") and table_in_each_window(tab) == before
}

fn table_in_each_window(tab: BrowserTab) -> List<BoundingBox> {
  windows.map(((width, height)) => {
    tab.resize(width, height)
    tab.bounding_box(css("#table"))
  })
}

test "a replay fits every window" {
  set_time_limit(120s)
  series = series_after(:two, [(-27, -27)], computer: Level.regular)
  tab = open_series(series, is_touched: each(false, true))
  open_replay(tab, 1)
  for _ in 0..10 { tab.press("right") }
  wait(3s)
  expect tab.is_visible("Shot 10 of 10, by Computer")
  expect_all_to_fit(tab)
}

test "the warning that it can't save covers nothing, in any window or at any stage" {
  set_time_limit(120s)
  (length, games, shots, buttons) = each(
    (Length.six, 1, 0, "Swap table"),
    (Length.free, 1, 10, "Mute"),
    (Length.two, 2, 10, "Mute"),
    (Length.two, 1, 10, "Next game,Scorecard,Replay game 1"),
  )

  series = series_after(length, [(-10, -27), (-27, -9)][..games], shots, computer: Level.regular)
  tab = open_series(series, is_touched: true)
  tab.set_storage_full(true)
  for button in buttons.split(',') { tab.click(button) }
  expect tab.is_visible("Dismiss")
  expect_all_to_fit(tab)
}

test "the refusal to play on from an old match fits every window" {
  set_time_limit(120s)
  tab = open_series(series_after(:two, [(-27, -27)], computer: Level.regular), is_touched: true)
  tab.set_storage_full(true)
  tab.click("Next game")
  tab.reload()
  expect tab.is_visible("This match can’t go on")
  expect_all_to_fit(tab)
}

test "each dialog fits every window" {
  set_time_limit(120s)
  series = series_after(:two, [(-10, -27), (-27, -10), (-27, -20)], computer: Level.regular)
  (button, is_touched) =
    each(("Scorecard", false), ("Scorecard", true), ("New match", true), ("How to play", false))

  tab = open_series(series, is_touched: is_touched)
  tab.click(button)
  for (width, height) in windows {
    tab.resize(width, height)
    expect (width, height, tab.overflows_horizontally(css("dialog, .games, td, label")))
      == (width, height, false)
    expect_to_fit([tab.bounding_box(css("dialog"))], width, height)
  }
}
