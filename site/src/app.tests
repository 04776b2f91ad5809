import test_tabs { css, open_tab }

with test_tabs

test "the page opens on four glasses, each drawn as full as it is" {
  tab = open_tab("/")
  expect tab.texts(css(".amount"))[1..] == ["240", "240", "0"]
  expect tab.count(css(`.drink rect[height="77"]`)) == 2
  expect tab.count(css(`.drink rect[height="0"]`)) == 1
}
