import test_tabs { css, open_tab }

with test_tabs

test "the rules can be read without the keys reaching the table" {
  tab = open_tab("/")
  tab.click("How to play")
  expect tab.texts(css("dialog .token.red")) == ["+3", "−2"]
  expect tab.texts(css("dialog .token.shared")) == ["+1"]
  expect tab.texts(css("h3"))
    == ["Taking a shot", "Swapping the table", "Winning a match", "Scorecard and replays"]
  tab.press("right")
  expect tab.count(css(".guide")) == 0
  tab.click("Got it")
  expect tab.count(css("dialog")) == 0
}
