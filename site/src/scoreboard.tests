import test_tabs { css }

import ./helpers { open_game, sample_game, slide_to }

with test_tabs

test "the third peg makes an outline, which marks its tokens and scores them" {
  tab = open_game(sample_game(4))
  expect tab.texts(css(".score")) == ["0", "0"]
  expect tab.is_visible("It takes three pegs to enclose anything.")

  slide_to(tab, :red, 100.0, 30.0)
  expect tab.attribute(css(".dashes.red"), "points") == "-300.0,-200.0 100.0,30.0 -300.0,200.0"
  expect tab.texts(css(".token.red")) == ["+5", "−2", "+9"]
  expect tab.texts(css(".score")) == ["12", "0"]
  expect tab.name_of(css(".red .hand")) == "2 pegs left" and tab.count(css(".blue .spent")) == 2
  expect tab.is_visible("Blue’s shot")
}

test "a token in both outlines is struck out, and scores for neither" {
  tab = open_game(sample_game(6))
  expect tab.texts(css(".token.shared")) == ["+9"] and tab.texts(css(".token.blue")) == ["+1", "−3"]
  expect tab.texts(css(".score")) == ["3", "−2"]
}

test "knocking a corner off the board takes its score away" {
  tab = open_game(sample_game(5))
  slide_to(tab, :blue, -800.0, 200.0)
  expect tab.count(css(".peg.red")) == 2 and tab.count(css(".token.red")) == 0
  expect tab.texts(css(".red .score")) == ["0"]
}
