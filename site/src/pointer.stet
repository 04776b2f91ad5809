// What the mouse or a finger is doing in the picture.
import ./play
import ./rules/kitchen { Handle }
import ./rules/reach
import ./rules/room { Point, point }

// `offset` keeps what's held from jumping to the pointer.
data Drag { pointer: Int, handle: Handle, offset: Point }

var drag: Drag? = none
var is_over_a_handle = false

pub type Cursor = idle | grab | grabbing

pub live cursor: Cursor = if @drag is not none {
  :grabbing
} else if @is_over_a_handle {
  :grab
} else {
  :idle
}

// The event is in the screen's pixels, and the picture may be drawn at any size.
fn scale(event: PointerEvent) -> F64 { room.width / event.width }
fn place_of(event: PointerEvent) -> Point { point(event.x, event.y) * scale(event) }

fn slop(event: PointerEvent) -> F64 {
  scale(event) * (if event.touch { 14.0 } else { 8.0 })
}

// While one finger is dragging, others are ignored.
pub fn press(event: PointerEvent) {
  if event.button != 0 or (@drag is some(drag) and drag.pointer != event.id) { return }
  handle = reach.handle_at(play.toy, place_of(event), slop(event)) else return
  @drag = Drag { pointer: event.id, handle, offset: play.toy.place_of(handle) - place_of(event) }
}

pub fn move(event: PointerEvent) {
  @is_over_a_handle = reach.handle_at(play.toy, place_of(event), slop(event)) is not none
  if @drag is some(drag) and drag.pointer == event.id {
    play.pull(drag.handle, place_of(event) + drag.offset)
  }
}

pub fn lift(event: PointerEvent) {
  if @drag?.pointer == event.id { cancel() }
}

pub fn cancel() {
  @drag = none
  play.let_go()
}

pub fn double_click(event: PointerEvent) {
  if reach.joint_near(play.toy, place_of(event), slop(event)) is some(joint) {
    play.toggle_loop(joint)
  }
}
