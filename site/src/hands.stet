// Which controls are being held, and which ends have a thumb on them.
import ./rules/kitchen { Breath, Turn }
import ./rules/tube { Both, End }

// Something that she does for only as long as its button or key is down.
pub type Hold = blow(End) | sip(End) | turn(Turn)

// A click with no press and release, as from a screen reader, holds its control for this long.
const moment = 500ms

var held: List<Hold> = []
pub var thumbs = Both { star: false, heart: false }

pub fn is_held(hold: Hold) -> Bool { @held.has(hold) }

pub fn press(hold: Hold) {
  if not @held.has(hold) { @held.push(hold) }
}

pub fn release(hold: Hold) { @held.retain(other => other != hold) }

pub action hold_for_a_moment(hold: Hold) {
  restart if running for hold

  press(hold)
  await sleep(moment)
  release(hold)
}

pub fn toggle_thumb(end: End) { @thumbs.at(end) = not @thumbs.at(end) }

pub fn take_away() {
  @held = []
  @thumbs = Both { star: false, heart: false }
}

// She has one mouth, so only the latest breath counts.
pub fn breath() -> Breath? {
  match @held.last_where(hold => hold is not :turn(_)) {
    some(:blow(end)) => :blow(end)
    some(:sip(end)) => :sip(end)
    else => none
  }
}

pub fn turning() -> Turn? {
  if @held.last_where(hold => hold is :turn(_)) is some(:turn(way)) { way } else { none }
}

// A key that's let go in another window is never reported.
task release_on_leaving {
  loop {
    await Window.wait_for(["blur"])
    @held = []
  }
}
