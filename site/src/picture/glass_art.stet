// Draws a glass in two layers, so that an end of the straw can stand between them.
import ../rules/glass { Glass }
import ../rules/orders { Order }
import ../rules/placing { lowest_floor }
import ../rules/room
import ./paint { color_of, xy }

const book_height = 38.0
const left = -glass.half_width
const right = glass.half_width
const top = -glass.height

pub view GlassBack(glass: Glass, index: Int) {
  <Books x={glass.floor.x} height={lowest_floor - glass.floor.y} pile={index}/>
  <g class="glass" transform="translate({xy(glass.floor)})">
    <rect
      class="shadow"
      x={left + 5.0}
      y={top + 10.0}
      width={right - left + 10.0}
      height={-top}
      rx="8"
    />
    <rect class="inside" x={left} y={top} width={right - left} height={-top}/>
    <g class="drink"><Drink glass={glass}/></g>
  </g>
}

pub view GlassFront(glass: Glass) {
  <g transform="translate({xy(glass.floor)})">
    <g opacity="0.35"><Drink glass={glass}/></g>
    <path
      class="walls"
      d="M{left} {top} V0 H{right} V{top} a2.5 2.5 0 0 1 5 0 V3 q0 9 -9 9 H{left + 4.0} q-9 0 -9 -9 V{top} a2.5 2.5 0 0 1 5 0"
    />
    <path class="rim" d="M{left} {top} H{right}"/>
    <path class="shine" d="M{left + 11.0} {top + 16.0} v84 m0 14 v8"/>
    <rect class="label" x="-25" y="16" width="50" height="23" rx="11.5"/>
    <text class="amount" y="33.5">"{glass.amount}"</text>
  </g>
}

// A handle and a name tell the Stand's cup from a glass. Its line is where the surface will be
// once it holds what's been ordered.
pub view CupMarks(cup: Glass, order: Order?) {
  <g transform="translate({xy(cup.floor)})">
    <path class="handle" d="M{right + 8.0} {top + 20.0}c36 -4 36 56 0 52"/>
    <text class="cup-name" y={top + 46.0}>"CUP"</text>
    if order is some(wanted) {
      (r, g, b) = color_of(wanted.hue.recipe())
      amount = glass.Amount.of(wanted.amount) else panic("an order fits in the cup")
      line = "M{xy(room.point(left, Glass { ..cup, amount }.surface() - cup.floor.y))}"
      <path class="order-line" d="{line}H{right}"/>
      <path
        class="order-arrows"
        d="{line}m-4 0l-18 -12v24z{line}m{right - left + 4.0} 0l18 -12v24z"
        fill="rgb({r} {g} {b})"
      />
    }
  </g>
}

view Drink(glass: Glass) {
  (r, g, b) = color_of(glass.tint)
  depth = glass.floor.y - glass.surface()

  <rect x={left} y={-depth} width={right - left} height={depth} fill="rgb({r} {g} {b})"/>
  if glass.amount > 0 {
    <path class="surface" d="M{left} {2.0 - depth} H{right}"/>
  }
}

// The pile grows from the table, and its top book is as thick as it needs to be.
view Books(x: F64, height: F64, pile: Int) {
  for i in 0..(height / book_height).ceil().to_int_clamped(0, 20) {
    thickness = min(book_height, height - F64(i) * book_height)
    y = room.table_top - F64(i) * book_height - thickness
    shift = F64((i * 7 + pile * 3) % 5 - 2) * 3.0
    <g class="book cover-{(i * 2 + pile) % 5}" transform="translate({x + shift} {y})">
      <rect x="-76" width="152" height={thickness} rx="5"/>
      <path class="bands" d="M-58 0 v{thickness} M-50 0 v{thickness} M58 0 v{thickness}"/>
      if thickness > 20.0 {
        <path class="title" d="M-30 {thickness / 2.0} h{36.0 + shift * 2.0} m10 0 h14"/>
      }
    </g>
  }
}
