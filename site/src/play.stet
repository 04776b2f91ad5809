// The toy that's on the page, and the clock that runs it.
import ./hands
import ./rules/kitchen { Handle }
import ./rules/room { Point }
import ./rules/scenes
import ./rules/tube { Both }

// A hidden tab gets no frames, so a long gap counts as this many milliseconds.
const longest_frame = 100.0

pub var toy = scenes.siphon()

task run_the_clock {
  var last_frame = await Window.next_frame(), seconds_owed = 0.0
  loop {
    now = await Window.next_frame()
    seconds_owed += min(now - last_frame, longest_frame) / 1000.0
    last_frame = now
    while seconds_owed >= room.tick_seconds {
      seconds_owed -= room.tick_seconds
      tick()
    }
  }
}

fn tick() {
  @toy.covers = Both { star: hands.cover_of(:star), heart: hands.cover_of(:heart) }
  _ = @toy.tick()
}

pub fn pull(handle: Handle, toward: Point) { @toy.pull(handle, toward) }
pub fn nudge(handle: Handle, move: Point) { @toy.nudge(handle, move) }
pub fn let_go() { @toy.let_go() }
