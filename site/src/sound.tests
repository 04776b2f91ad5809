import test_tabs
import ./helpers { amounts, hold, open_toy }

test "the toy plays on with the sound on, and the sound can be turned off" with test_tabs {
  tab = open_toy()
  expect tab.attribute("Sound", "aria-pressed") == "false"
  tab.click("Sound")
  hold(tab, "j", 1s)
  expect tab.attribute("Sound", "aria-pressed") == "true" and amounts(tab)[0] == 420
  tab.click("Sound")
  expect tab.attribute("Sound", "aria-pressed") == "false"
}
