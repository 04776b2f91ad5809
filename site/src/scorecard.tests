import test_tabs { css }
import ./helpers { hold, open_toy }

with test_tabs

test "a trick is announced once, and is still ticked after a reload" {
  tab = open_toy()
  expect tab.is_visible("0 of 7")
  hold(tab, "j", 2s)
  expect tab.count(css(".toast"), showing: "Trick done: Blow bubbles") == 1
  tab.reload()
  expect tab.is_visible("1 of 7") and tab.texts(css(".done summary")) == ["Blow bubbles"]
}

test "a trick counts even if it can't be saved" {
  tab = open_toy()
  tab.set_storage_full(true)
  hold(tab, "j", 2s)
  expect tab.is_visible("1 of 7") and tab.count(css(".toast"), showing: "Trick done") == 1
}
