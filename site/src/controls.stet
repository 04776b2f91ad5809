// The buttons under the picture.
import icons { Icon }
import ./hands { Hold }
import ./keys
import ./pencil
import ./picture/end_art { Charm }
import ./play
import ./rules/breath { blow, sip }
import ./rules/tube { End }

pub view Controls() {
  <div class="controls">
    <EndControls end={:star}/>
    <ShapeControls/>
    <EndControls end={:heart}/>
  </div>
}

view ShapeControls() {
  <div class="pad shape" role="group" aria-label="Controls for the straw's shape">
    <HoldButton hold={:turn(:left)} label="Turn left">
      <Icon name={icons.rotate_ccw}/>"Turn"
    </HoldButton>
    <button on.click={play.add_loop()}><Icon name={icons.circle_plus}/>"Loop"</button>
    <button aria-pressed={pencil.is_in_hand} on.click={pencil.toggle()}>
      <Icon name={icons.pencil}/>"Draw"
    </button>
    <button on.click={play.remove_loop()}><Icon name={icons.circle_minus}/>"Unloop"</button>
    <HoldButton hold={:turn(:right)} label="Turn right">
      <Icon name={icons.rotate_cw}/>"Turn"
    </HoldButton>
  </div>
}

view EndControls(end: End) {
  <div class="pad {end.name}-end" role="group" aria-label="Controls for the {end.name} end">
    <div class="pad-name">
      <svg viewBox="-20 -20 40 40" aria-hidden="true"><Charm end={end}/></svg>
      "{end.name} end"
    </div>
    <HoldButton hold={:breathe(blow(end))} label="Blow into the {end.name} end">
      <Icon name={icons.wind}/>"Blow"
    </HoldButton>
    <HoldButton hold={:breathe(sip(end))} label="Sip from the {end.name} end">
      <Icon name={icons.cup_soda}/>"Sip"
    </HoldButton>
    <ThumbButton end={end}/>
  </div>
}

// A second finger makes no click, so this acts as a pointer goes down. The only clicks that count
// are those with no pointer, as from a key or a screen reader.
view ThumbButton(end: End) {
  <button
    class="any-finger"
    aria-label="Thumb on the {end.name} end"
    aria-pressed={play.toy.thumbs.at(end)}
    aria-keyshortcuts={keys.for_thumb(end)}
    on.pointerdown={if event.button == 0 { play.toggle_thumb(end) }}
    on.contextmenu={event.prevent_default()}
    on.keydown={keys.ignore_held_enter(event)}
    on.click={if event.click_count == 0 { play.toggle_thumb(end) }}
  >
    <Icon name={icons.thumbs_up}/>"Thumb"<kbd>{keys.for_thumb(end)}</kbd>
  </button>
}

// The empty `on.pointermove` makes the button hear a release even if the pointer has slid off it.
view HoldButton(hold: Hold, label: Str, children: view()) {
  <button
    class="any-finger"
    aria-label={label}
    aria-pressed={hands.is_held(hold)}
    aria-keyshortcuts={keys.for_hold(hold)}
    on.pointerdown={if event.button == 0 { hands.press(hold, :pointer(event.id)) }}
    on.pointermove={}
    on.pointerup={hands.release(:pointer(event.id))}
    on.pointercancel={hands.release(:pointer(event.id))}
    on.contextmenu={event.prevent_default()}
    on.keydown={if takes_key(event) { hands.press(hold, :focus) }}
    on.keyup={if takes_key(event) { hands.release(:focus) }}
    on.blur={hands.release(:focus)}
    on.click={if event.click_count == 0 { hands.hold_for_a_moment(hold) }}
  >
    children()
    <kbd>{keys.for_hold(hold)}</kbd>
  </button>
}

// Space and Enter hold a button down, instead of clicking it.
fn takes_key(event: KeyEvent) -> Bool {
  if event.key is not " " | "Enter" { return false }
  event.prevent_default()
  true
}
