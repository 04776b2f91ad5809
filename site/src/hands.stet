// Which controls are being held.
import ./rules/breath { Breath }
import ./rules/kitchen { Turn }

// Something that she does for only as long as its button or key is down.
pub type Hold = breathe(Breath) | turn(Turn)

// What's holding a control down. A key goes by its place on the keyboard, since Alt can change its
// letter before it comes up. `focus` is Space or Enter on the button that has the focus.
pub type Holder = key(code: Text) | focus | pointer(id: Int) | click(Hold)
data Press { hold: Hold, holder: Holder }

// A click with no press and release, as from a screen reader, holds its control for this long.
const moment = 500ms

var held: List<Press> = []

pub fn is_held(hold: Hold) -> Bool { @held.any(it => it.hold == hold) }

pub fn press(hold: Hold, holder: Holder) {
  pressed = Press { hold, holder }
  if not @held.has(pressed) { @held.push(pressed) }
}

pub fn release(holder: Holder) { @held.retain(it => it.holder != holder) }

pub action hold_for_a_moment(hold: Hold) {
  restart if running for hold

  press(hold, :click(hold))
  await sleep(moment)
  release(:click(hold))
}

pub fn take_away() { @held = [] }

// She has one mouth, so only the latest breath counts.
pub fn breath() -> Breath? {
  if @held.last_where(it => it.hold is :breathe(_))?.hold is some(:breathe(latest)) {
    latest
  } else {
    none
  }
}

pub fn turning() -> Turn? {
  if @held.last_where(it => it.hold is :turn(_))?.hold is some(:turn(way)) { way } else { none }
}

// A key that's let go in another window is never reported.
task release_on_leaving {
  loop {
    await Window.wait_for(["blur"])
    @held = []
  }
}
