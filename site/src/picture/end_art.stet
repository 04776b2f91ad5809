// Draws what's at an end of the straw: its charm, a thumb, or the child's face.
import ../rules/opening { Opening }
import ../rules/room
import ../rules/tube { End }
import ./paint { xy }

// Her head needs this much room between the tip and the edge of the picture.
const head_room = 100.0

// She looks this many degrees up or down at a straw that's upright.
const head_tilt = 38.0

// Within this, the tip is at the origin and points to the right.
fn at_tip(end: Opening) -> Text {
  "translate({xy(end.tip)}) rotate({end.outward.y.atan2(end.outward.x).to_degrees().round()})"
}

// A band of tape round the straw, with a charm tied to it.
pub view Marker(end: End, at: Opening) {
  <g class="{end.name}-end">
    <path
      class="tape"
      class.in-a-glass={at.glass is not none}
      transform={at_tip(at)}
      d="M-27 -11h10v22h-3v10h-4v-10h-3z"
    />
    <g transform="translate({xy(at.charm())})"><Charm end={end}/></g>
  </g>
}

pub view Charm(end: End) {
  <circle class="charm" r="17"/>
  <path
    fill="white"
    d={match end {
      :star => "M0-11 3.2-4.2 10.5-3.3 5.1 1.8 6.5 9 0 5.4-6.5 9-5.1 1.8-10.5-3.3-3.2-4.2Z"
      :heart => "M0 10C-17-1-7-14 0-5C7-14 17-1 0 10Z"
    }}
  />
}

pub view Thumb(at: Opening) {
  <g class="thumb" transform={at_tip(at)}>
    <g class="arrives">
      <rect class="sleeve" x="72" y="-67" width="22" height="52" rx="7"/>
      <path
        class="skin"
        d="M74 -22C60 -20 52 -4 42 6Q34 14 12 14A13 14 0 0 1 12 -14H24V-62Q56 -76 74 -60Z"
      />
      for finger in 0..4 {
        <rect
          class="skin"
          x={10 + finger * 2}
          y={-28 - finger * 12}
          width="34"
          height="13"
          rx="6.5"
        />
      }
      <rect class="nail" x="4" y="-2" width="16" height="12" rx="5"/>
    </g>
  </g>
}

// She's drawn facing left with her lips at the origin, and is mirrored to face the other way.
pub view Child(at: Opening) {
  live is_mirrored =
    at.tip.x > room.width - head_room or (at.outward.x < -0.3 and at.tip.x > head_room)

  <g
    class="child"
    transform="translate({xy(at.tip)}) scale({if @is_mirrored { -1 } else { 1 }} 1) rotate({at.outward.y * head_tilt})"
  >
    <g class="arrives">
      <circle class="hair" cx="92" cy="-72" r="25"/>
      <circle class="hair" cx="6" cy="-84" r="22"/>
      <path class="ribbon" d="M70 -80q16 5 23 24M5 -66q7 -14 22 -18"/>
      <circle class="hair" cx="46" cy="-33" r="52"/>
      <circle class="skin" cx="40" cy="-24" r="47"/>
      <path
        class="hair"
        d="M-7 -38C-2 -92 92 -96 92 -24C72 -28 58 -40 52 -54C36 -44 14 -46 4 -52Z"
      />
      <circle class="skin" cx="85" cy="-16" r="9"/>
      <path class="line" d="M14 -22q-7 5 0 8"/>
      if at.cover is :lips(:blow, _) {
        <path class="skin" d="M34 -16A21 21 0 1 1 26 19"/>
        <circle class="blush" cx="42" cy="3" r="12"/>
        <path class="lashes" d="M3 -35l8 4l-9 3M43 -36l-12 5l13 3"/>
      } else {
        <circle class="blush" cx="52" cy="-8" r="9"/>
        <path class="line" d="M30 -8q-8 8 0 16"/>
        <path class="eyes" d="M8 -33v5M36 -33v5"/>
      }
      <ellipse class="lips" cx="1" cy="1" rx="12" ry="9"/>
    </g>
  </g>
}
