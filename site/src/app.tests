import test_tabs { css, open_tab }

with test_tabs

test "the table is printed with prizes and penalties" {
  tab = open_tab("/")
  expect tab.count(css(".prize")) == 16 and tab.count(css(".penalty")) == 8
  expect tab.count(css(".token", text: "+5")) == 2 and tab.count(css(".token", text: "−6")) == 2
}

test "the table stands up on a phone, and fits" {
  tab = open_tab("/")
  tab.resize(390, 800)
  box = tab.bounding_box(css("#table"))
  expect box.height > box.width > 320.0 and box.y + box.height <= 800.0
  expect not tab.overflows_horizontally(css("html"))
}

test "muting the sound outlasts a reload" {
  tab = open_tab("/")
  expect tab.attribute("Mute", "aria-pressed") == "false"
  tab.click("Mute")
  tab.reload()
  expect tab.attribute("Mute", "aria-pressed") == "true"
}
