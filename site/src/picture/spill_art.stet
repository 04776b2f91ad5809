// Draws the small things: falling drops, puddles and bubbles.
import ../rules/bubbles { Bubble }
import ../rules/glass { Glass }
import ../rules/room
import ../rules/spills { Drop, Puddle }
import ./paint { color_of, xy }

// A drop is drawn as a streak over where it has been for this many seconds.
const streak_seconds = 0.014

pub view Falling(drops: [Drop]) {
  <g stroke-width="10" stroke-linecap="round">
    for i, drop in drops key i {
      (r, g, b) = color_of(drop.tint)
      streak = "M{xy(drop.place)}l{xy(drop.velocity * -streak_seconds)}"

      // Without an edge, it wouldn't show against a glass of its own color.
      if drop.is_in_front { <path d={streak} stroke="white" stroke-width="15"/> }
      <path class="drop" d={streak} stroke="rgb({r} {g} {b})"/>
    }
  </g>
}

pub view Puddles(puddles: [Puddle]) {
  for i, puddle in puddles key i {
    (r, g, b) = color_of(puddle.tint)
    wide = puddle.half_width()
    deep = min(3.0 + wide / 9.0, 11.0)
    <g
      class="puddle"
      transform="translate({puddle.x} {room.table_top + 6.0})"
      fill="rgb({r} {g} {b})"
    >
      <ellipse rx={wide} ry={deep}/>
      <ellipse cx={wide * 0.25} cy={deep * 0.7} rx={wide * 0.5} ry={deep * 0.8}/>
      <ellipse
        cx={wide * -0.35}
        cy={deep * -0.2}
        rx={wide * 0.3}
        ry={deep * 0.2}
        fill="white"
        opacity="0.55"
      />
    </g>
  }
}

pub view Rising(bubbles: [Bubble], glasses: [Glass]) {
  <g fill="#ffffff70" stroke="white" stroke-width="2">
    for i, bubble in bubbles key i {
      <circle class="bubble" r={bubble.radius} transform="translate({xy(bubble.place(glasses))})"/>
    }
  </g>
}

pub view Sponge(over: Puddle) {
  <g transform="translate({over.x} {room.table_top})">
    <g class="sponge">
      <rect x="-40" y="-22" width="80" height="38" rx="9" fill="#f5c542"/>
      <rect x="-40" y="-28" width="80" height="14" rx="6" fill="#4c9a63"/>
      <path
        d="M-24 -3h0M-8 7h0M6 -4h0M24 5h0"
        stroke="#d69f1d"
        stroke-width="7"
        stroke-linecap="round"
      />
    </g>
  </g>
}
