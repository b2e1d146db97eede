import test_tabs { open_tab }

with test_tabs

test "the coach steps aside once a shot is lined up" {
  tab = open_tab("/")
  expect tab.is_visible("Pull back")
  tab.press("right")
  expect not tab.is_visible("Pull back")
}
