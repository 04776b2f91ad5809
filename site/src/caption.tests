import test_tabs { BrowserTab, css, wait }
import ./helpers { drag, hold, open_toy, says }

with test_tabs

test "the caption talks her through a siphon" {
  tab = open_toy()
  expect says(tab, "Hold Sip at the heart end")
  tab.key_down("k")
  wait(4s)
  expect says(tab, "Let go!")
  tab.key_up("k")
  wait(1s)
  expect says(tab, "A siphon!")
  tab.press("l")
  wait(1s)
  expect not says(tab, "A siphon!")
  tab.press("l")
  wait(15s)
  expect says(tab, "make your own mess")
  tab.click("Start over")
  expect says(tab, "Hold Sip at the heart end")
}

test "the caption explains a breath that moves no lemonade" {
  (scene, key, words) = each(
    ("Siphon", "s", "It's under the lemonade!"),
    ("Seesaw", "j", "It's under the lemonade!"),
    ("Siphon", "j", "Blub"),
  )

  tab = open_toy(scene: scene)
  tab.key_down(key)
  wait(1s)
  expect says(tab, words)
}

test "the caption explains blowing against a thumb, and sipping an empty straw" {
  tab = open_toy(scene: "Chase")
  tab.press("l")
  hold(tab, "a", 1s)
  expect says(tab, "squashes like a spring")
  tab.press("l")
  hold(tab, "a", 4s)
  hold(tab, "s", 1s)
  expect says(tab, "Nothing but air")
}

test "a thumb lifts lemonade out of a glass" {
  tab = open_toy()
  wait(5s)
  tab.press("l")
  tab.focus("The star end")
  for _ in 0..8 { tab.press("up") }
  wait(4s)
  expect says(tab, "the lemonade hangs there")
}

test "the chase's hint gives way while the star is under lemonade, and then comes back" {
  tab = open_toy(scene: "Chase")
  drag(tab, (125.0, 130.0), (400.0, 600.0))
  tab.press("k")
  expect says(tab, "make your own mess")
  drag(tab, (369.0, 578.0), (369.0, 300.0))
  expect says(tab, "Hold Blow at the star end")
}

test "no scene's hint sends her to an end that's under lemonade" {
  set_time_limit(3m)
  (scene, end) = (each(Scene.all), each(End.all))
  toy = scene.lay()
  glass = toy.lemonade.glasses.last_where(it => it.amount > 200) else panic("they're all too low")
  charm = toy.opening(end).charm()
  tab = open_toy(scene: scene.title)
  drag(tab, (charm.x, charm.y), (glass.floor.x, glass.floor.y - 5.0))
  expect not says(tab, "at the {end.name} end")
  hold(tab, if end == :star { "a" } else { "j" }, 300ms)
  expect says(tab, "It's under the lemonade!")
}

test "the stand's hint stays while she carries lemonade under a thumb" {
  set_time_limit(3m)
  tab = open_toy(scene: "Stand")
  expect says(tab, "Put a Thumb on the heart, and Sip there")
  drag(tab, (120.0, 350.0), (120.0, 560.0))
  wait(3s)
  tab.press("l")
  tab.focus("The star end")
  for _ in 0..9 { tab.press("up") }
  wait(4s)
  expect tab.texts(css(".done summary")) == ["Hang it from a thumb"]
  expect says(tab, "Carry the star to the cup, and Blow at the heart.")
}
