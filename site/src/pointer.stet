// What the mouse or a finger is doing in the picture.
import ./pencil
import ./play
import ./rules/kitchen { Handle }
import ./rules/reach
import ./rules/room { Point, point }

// A pull's `offset` keeps what's held from jumping to the pointer.
type Purpose = pull(handle: Handle, offset: Point) | draw
data Drag { pointer: Int, purpose: Purpose }

var drag: Drag? = none
var is_over_a_handle = false

pub type Cursor = idle | grab | grabbing | pencil

pub fn cursor() -> Cursor {
  if pencil.is_in_hand { return :pencil }
  if @drag is not none { return :grabbing }
  if @is_over_a_handle { :grab } else { :idle }
}

// The event is in the screen's pixels, and the picture may be drawn at any size.
fn scale(event: PointerEvent) -> F64 { room.width / event.width }
fn place_of(event: PointerEvent) -> Point { point(event.x, event.y) * scale(event) }

fn slop(event: PointerEvent) -> F64 {
  scale(event) * (if event.touch { 14.0 } else { 8.0 })
}

// While one finger is dragging, others are ignored.
pub fn press(event: PointerEvent) {
  if event.button != 0 or (@drag is some(drag) and drag.pointer != event.id) { return }
  if pencil.is_in_hand {
    @drag = Drag { pointer: event.id, purpose: :draw }
    pencil.draw_to(place_of(event))
  } else if reach.handle_at(play.toy, place_of(event), slop(event)) is some(handle) {
    offset = play.toy.place_of(handle) - place_of(event)
    @drag = Drag { pointer: event.id, purpose: :pull(handle, offset) }
  }
}

pub fn move(event: PointerEvent) {
  @is_over_a_handle = reach.handle_at(play.toy, place_of(event), slop(event)) is not none
  if @drag is some(drag) and drag.pointer == event.id {
    match drag.purpose {
      :pull(handle, offset) => play.pull(handle, place_of(event) + offset)
      :draw => pencil.draw_to(place_of(event))
    }
  }
}

pub fn lift(event: PointerEvent) {
  if @drag?.pointer != event.id { return }
  if @drag?.purpose == :draw { pencil.finish() }
  cancel()
}

pub fn lose(event: PointerEvent) {
  if @drag?.pointer == event.id { cancel() }
}

pub fn cancel() {
  @drag = none
  pencil.rub_out()
  play.let_go()
}

pub fn double_click(event: PointerEvent) {
  if reach.joint_near(play.toy, place_of(event), slop(event)) is some(joint) {
    play.toggle_loop(joint)
  }
}
