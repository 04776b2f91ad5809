// The keyboard. Its left half works the star end, and its right half works the heart end.
import ./hands { Hold }
import ./pencil
import ./play
import ./rules/breath { Way, blow, sip }
import ./rules/kitchen { Handle }
import ./rules/room { point }
import ./rules/tube { End }

const nudge_length = 20.0

const holds: List<Hold> = [
  :breathe(blow(:star)), :breathe(sip(:star)), :breathe(blow(:heart)), :breathe(sip(:heart)),
  :turn(:left), :turn(:right),
]

pub fn for_hold(hold: Hold) -> Str {
  match hold {
    :breathe(breath) => for_breath(breath.end, breath.way)
    :turn(:left) => "Q"
    :turn(:right) => "W"
  }
}

table for_breath(end: End, way: Way) -> Str {
  :star  | :blow => "A"
  :star  | :sip  => "S"
  :heart | :blow => "J"
  :heart | :sip  => "K"
}

pub table for_thumb(end: End) -> Str {
  :star  => "D"
  :heart => "L"
}

pub fn press(event: KeyEvent) {
  if event.ctrl or event.meta or event.alt or event.repeat { return }
  if event.key == "Escape" { pencil.put_down() }
  letter = event.key.upper_ascii()
  if holds.first_where(it => for_hold(it) == letter) is some(hold) {
    hands.press(hold, :key(event.code))
  }

  if End.all.first_where(it => for_thumb(it) == letter) is some(end) { play.toggle_thumb(end) }
}

pub fn release(event: KeyEvent) { hands.release(:key(event.code)) }

// The browser would click a button at every repeat of a held Enter.
pub fn ignore_held_enter(event: KeyEvent) {
  if event.repeat and event.key == "Enter" { event.prevent_default() }
}

pub fn nudge(event: KeyEvent, handle: Handle) {
  direction = match event.key {
    "ArrowLeft" => point(-1.0, 0.0)
    "ArrowRight" => point(1.0, 0.0)
    "ArrowUp" => point(0.0, -1.0)
    "ArrowDown" => point(0.0, 1.0)
    else => return
  }

  event.prevent_default()
  play.nudge(handle, direction * nudge_length)
}
