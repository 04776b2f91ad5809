// Left alone, the counts on the page stop changing.
import test_tabs { wait }
import ./helpers { amounts, charm_at, lead, open_toy, star_tip, tally }

with test_tabs

// Whether a drop is left on the brink depends on the timing. The second of these leaves one.
test "a last drop settles when the star is at the very bottom of the empty cup" {
  set_time_limit(5m)
  (soaking, step_time) = each((9s, 100ms), (9300ms, 90ms))
  tab = open_toy(scene: "Stand")
  lead(tab, [(120.0, 350.0), (120.0, 565.0)], 0s)
  tab.pointer_up()
  wait(soaking)
  tab.press("l")
  route = List.filled_by(6, step => (120.0 + 128.0 * F64(step), 565.0 + 18.2 * F64(step)))
  tab.set_frame_rate(60)
  lead(tab, route.map(charm_at), step_time)
  tab.pointer_up()
  tab.set_frame_rate(10)
  wait(10s)
  expect star_tip(tab).0.is_near(760.0, 2.0)
  counts = (amounts(tab), tally(tab))
  for _ in 0..200 {
    wait(300ms)
    expect (amounts(tab), tally(tab)) == counts
  }
}
