// Opens the page, plays on it and reads it back, for the page tests.
import json
import test_tabs { BoundingBox, BrowserTab, css, open_blank_tab, role, wait }

import ./game { Game }
import ./samples { free_play, quarter_place }
import ./series { Series }
import ./side { Side }
import ./surface { Surface }
import ./vector { Vector }

pub fn open_game(game: Game, surface: Surface = :polished) -> BrowserTab {
  open_series(free_play(game, surface: surface))
}

pub fn open_series(series: Series, is_touched: Bool = false) -> BrowserTab {
  open_save(json.encode(series), is_touched: is_touched)
}

pub fn open_save(saved: Str, is_touched: Bool = false) -> BrowserTab {
  tab = open_blank_tab()
  if is_touched { tab.add_touch_screen() }
  tab.store(:session, "series", saved)
  tab.set_frame_rate(10)
  tab.visit("/")
  tab
}

pub fn saved_series(tab: BrowserTab) -> Series {
  json.decode<Series>(tab.stored(:session, "series") else panic("nothing was saved"))
}

// Presses on the rail, and pulls straight back far enough to stop the peg at (x, y).
pub fn pull_for(tab: BrowserTab, side: Side, x: F64, y: F64) {
  forward = F64(side.forward)
  pull = 20.0 + (506.0 + x * forward - 70.0) / 8.0
  tab.point_at(css("#table"), -506.0 * forward, y)
  tab.pointer_down()
  tab.point_at(css("#table"), -(506.0 + pull) * forward, y)
}

pub fn slide_to(tab: BrowserTab, side: Side, x: F64, y: F64) {
  pull_for(tab, side, x, y)
  tab.pointer_up()
  wait(3s)
}

// Takes this shot of a game in a `series_after`, and waits for the slide.
pub fn ring_quarter(tab: BrowserTab, game: Game, id: Int) {
  place = quarter_place(game, id)
  slide_to(tab, game.owner(id), F64(place.x), F64(place.y))
}

pub fn tab_to(tab: BrowserTab, name: Str) {
  for _ in 0..20 {
    if not tab.is_focused(name) { tab.press("tab") }
  }

  expect tab.is_focused(name)
}

pub fn open_replay(tab: BrowserTab, number: Int) {
  tab.click(role(:button, "Scorecard"))
  tab.click("Replay game {number}")
}

// Whether one of this side's pegs is drawn at (x, y).
pub fn has_peg(tab: BrowserTab, side: Side, x: Int, y: Int) -> Bool {
  tab.count(css(".peg.{side.name}[transform='translate({x}.0,{y}.0)']")) == 1
}

// Where on the table the one shape that has this selector is drawn.
pub fn drawn_place(tab: BrowserTab, selector: Str) -> Vector {
  transform = tab.attribute(css(selector), "transform") else panic("it has no transform")
  numbers = transform["translate(".size..transform.size - 1].split(',').list()
  [x, y] = numbers.filter_map(number => number.to_float()) else panic("that isn't a place")
  Vector { x, y }
}

// No two of these boxes overlap, and each is wholly inside a window of this size.
pub fn expect_to_fit(boxes: [BoundingBox], width: Int, height: Int) {
  for i, box in boxes {
    expect (width, height, boxes[..i].filter(other => box.overlaps(other))) == (width, height, [])
    expect 0.0 <= box.x <= F64(width) - box.width and 0.0 <= box.y <= F64(height) - box.height
  }
}

// What the line under the table says, and then its buttons.
pub fn caption(tab: BrowserTab) -> List<Text> {
  tab.texts(css("footer strong, footer span, footer button"))
}
