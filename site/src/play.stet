// Each scene's table, and the clock that runs the one that's on the page.
import widgets/toasts
import ./hands
import ./rules/day { Refusal }
import ./rules/kitchen { Handle }
import ./rules/room { Point }
import ./rules/scenes { Scene }
import ./rules/tables { Tables }
import ./rules/tube { End }
import ./scorecard

// A hidden tab gets no frames, so a long gap counts as this many milliseconds.
const longest_frame = 100.0

const refusal_time = 4s
const thanking_time = 2s
const sold_out_pause = 500ms

// The build warns that this is slow to work out, and that's meant. Laying a scene bends its straw
// until it rests, and as a constant all six are laid by the build, and not each time the page
// opens.
const first_tables = Tables()

var all_tables = first_tables

// A customer who has just been served stays for a moment, to say thanks.
pub var is_thanking = false

pub live scene = @all_tables.scene
pub live toy = @all_tables.of(@scene).toy
pub live is_free_play = @all_tables.of(@scene).is_free_play

// What a scene lays isn't proved to come to the total in its row.
tested claim @toy.lemonade.total == @scene.total

pub fn go_to(chosen: Scene) { @all_tables.go_to(chosen) }
pub fn start_over() { @all_tables.start_over() }

task run_the_clock {
  var last_frame = await Window.next_frame(), seconds_owed = 0.0
  loop {
    now = await Window.next_frame()
    seconds_owed += min(now - last_frame, longest_frame) / 1000.0
    last_frame = now
    while seconds_owed >= room.tick_seconds {
      seconds_owed -= room.tick_seconds
      tick()
    }
  }
}

fn tick() {
  for trick in @all_tables.tick(hands.breath(), hands.turning()) { scorecard.award(trick) }
}

pub fn pull(handle: Handle, toward: Point) {
  @all_tables.play((edit it) => it.pull(handle, toward))
}

pub fn nudge(handle: Handle, move: Point) { @all_tables.play((edit it) => it.nudge(handle, move)) }
pub fn mop_up() { @all_tables.play((edit it) => it.is_mopping = true) }
pub fn let_go() { @all_tables.play((edit it) => it.let_go()) }
pub fn bend_along(line: [Point]) { @all_tables.play((edit it) => it.bend_along(line)) }

pub fn toggle_thumb(end: End) {
  @all_tables.play((edit it) => it.thumbs.at(end) = not it.thumbs.at(end))
}

pub fn add_loop(joint: Int? = none) {
  if not @all_tables.play((edit it) => it.add_loop(joint: joint)) {
    refuse("There's no slack for another loop. Bring the ends closer together.")
  }
}

pub fn remove_loop() {
  if not @all_tables.play((edit it) => it.remove_loop()) {
    refuse("There's no loop that will come undone.")
  }
}

pub fn toggle_loop(joint: Int) {
  if not @all_tables.play((edit it) => it.remove_loop(joint: joint)) { add_loop(joint: joint) }
}

pub fn serve() {
  if @all_tables.play((edit it) => it.serve()) is some(reason) { return refuse(explain(reason)) }
  say_thanks()
  record_a_finished_day()
}

action say_thanks() {
  restart if running

  @is_thanking = true
  await sleep(thanking_time)
  @is_thanking = false
}

pub fn tip_out() {
  if @all_tables.play((edit it) => it.tip_out()) is some(reason) { refuse(explain(reason)) }
}

// She can't get a customer back, so the second half of a double-click mustn't send another away.
pub action sell_out() {
  skip if running

  if @toy.day?.order() is none { return }
  @all_tables.play((edit it) => it.sell_out())
  record_a_finished_day()
  await sleep(sold_out_pause)
}

fn record_a_finished_day() {
  if @toy.day is some(today) and today.is_over() { scorecard.record_day(today.coins()) }
}

pub fn next_day() { @all_tables.next_day() }

fn explain(reason: Refusal) -> Text {
  match reason {
    :end_in_cup => "Lift the straw out of the cup first."
    :empty_cup => "The cup is empty."
    :no_customer => "Everyone has gone for today."
    :wrong_color(found, wanted) => "That's {found.name}, and the order is for {wanted.name}."
    :too_little => "That's too little. Fill the cup to the line."
    :too_much => "That's too much. It should come to the line."
  }
}

// Pressing again while a reason is showing doesn't stack up copies of it.
pub action refuse(reason: Text) {
  skip if running for reason

  toasts.show(reason, duration: refusal_time)
  await sleep(refusal_time)
}
