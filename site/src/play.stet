// The toy that's on the page, and the clock that runs it.
import widgets/toasts
import ./hands
import ./rules/kitchen { Handle }
import ./rules/room { Point }
import ./rules/scenes { Scene }
import ./rules/tricks { Judge }
import ./scorecard

// A hidden tab gets no frames, so a long gap counts as this many milliseconds.
const longest_frame = 100.0

const refusal_time = 4s

const first_table = Scene.chase.lay()

pub var scene = Scene.chase
pub var toy = first_table
var judge = Judge()

// No proof can stop this file from swapping the toy for one that it kept from another scene.
tested claim @toy.lemonade.total == @scene.total

// Once this is true, the scene's own hint no longer applies.
pub var is_free_play = false

pub fn lay(chosen: Scene) {
  @scene = chosen
  @toy = chosen.lay()
  @judge = Judge()
  @is_free_play = false
}

task run_the_clock {
  var last_frame = await Window.next_frame(), seconds_owed = 0.0
  loop {
    now = await Window.next_frame()
    seconds_owed += min(now - last_frame, longest_frame) / 1000.0
    last_frame = now
    while seconds_owed >= room.tick_seconds {
      seconds_owed -= room.tick_seconds
      tick()
    }
  }
}

fn tick() {
  @toy.thumbs = hands.thumbs
  @toy.breath = hands.breath()
  @toy.turning = hands.turning()
  events = @toy.tick()
  for trick in @judge.watch(@toy, events) { scorecard.award(trick) }
  if @scene.is_played_out(@toy) { @is_free_play = true }
}

pub fn pull(handle: Handle, toward: Point) { @toy.pull(handle, toward) }
pub fn nudge(handle: Handle, move: Point) { @toy.nudge(handle, move) }
pub fn mop_up() { @toy.is_mopping = true }
pub fn let_go() { @toy.let_go() }
pub fn bend_along(line: [Point]) { @toy.bend_along(line) }

pub fn add_loop(joint: Int? = none) {
  if not @toy.add_loop(joint: joint) {
    refuse("There's no slack for another loop. Bring the ends closer together.")
  }
}

pub fn remove_loop() {
  if not @toy.remove_loop() { refuse("There's no loop that will come undone.") }
}

pub fn toggle_loop(joint: Int) {
  if not @toy.remove_loop(joint: joint) { add_loop(joint: joint) }
}

// Pressing again while a reason is showing doesn't stack up copies of it.
pub action refuse(reason: Text) {
  skip if running for reason

  toasts.show(reason, duration: refusal_time)
  await sleep(refusal_time)
}
