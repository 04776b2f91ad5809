// Draws the straw and what's in it. It's drawn a section at a time from the star end, so that where
// it crosses itself, one part is seen to lie over the other.
import ../rules/curve
import ../rules/glass { Glass }
import ../rules/room { Point }
import ../rules/tube { Slug, in_drops }
import ./paint { color_of, xy }

const section_length = 10
const radius = 9.5

// Each drop is drawn this far over the one before, so that no seam shows between them.
const overlap = 0.12

const pulp_spacing = 3.5
const pulp_margin = 0.3

// A stretch of lemonade that's all one color.
data Piece { from: F64, to: F64, color: (Int, Int, Int) }

pub view StrawShadow(joints: [Point]) {
  <path class="straw-shadow" d={along(joints, 0.0, F64(tube.length_in_drops))}/>
}

// Blots out any glass that's behind part of the straw. Lemonade that showed through would look as
// if the straw lay in it.
pub view StrawBacking(joints: [Point], from: Int, to: Int, glasses: [Glass]) {
  live middle = along(joints, F64(from), F64(to))

  <clipPath id="over-glasses">
    for index, it in glasses key index {
      <rect
        x={it.left() - glass.wall_thickness}
        y={it.rim() - glass.wall_thickness}
        width={2.0 * (glass.half_width + glass.wall_thickness)}
        height={glass.height + glass.base_thickness + glass.wall_thickness + 1.0}
      />
    }
  </clipPath>
  <path class="straw-backing" d={@middle} clip-path="url(#over-glasses)"/>
}

// The part of the straw between two joints.
pub view StrawPart(joints: [Point], slugs: [Slug], from: Int, to: Int) {
  for section in from / section_length..to.ceil_div(section_length) {
    <Section
      joints={joints}
      slugs={slugs}
      from={F64(max(section * section_length, from))}
      to={F64(min((section + 1) * section_length, to))}
    />
  }
}

view Section(joints: [Point], slugs: [Slug], from: F64, to: F64) {
  live middle = along(joints, from, to)
  live shine = along(joints, max(from - overlap, 0.0), to)
  live walls = along(joints, from, to, aside: radius) + along(joints, from, to, aside: -radius)
  live pieces = pieces_between(slugs, from, to)

  <path class="straw-body" d={@middle}/>
  for i, piece in @pieces key i {
    (r, g, b) = piece.color
    <path class="slug" d={along(joints, piece.from, piece.to)} stroke="rgb({r} {g} {b})"/>
  }
  <path class="pulp" d={pulp_between(joints, slugs, from, to)}/>
  <path class="straw-walls" d={@walls}/>
  <path class="straw-shine" d={@shine}/>
}

fn pieces_between(slugs: [Slug], from: F64, to: F64) -> List<Piece> {
  var pieces = List<Piece>()
  for slug in slugs {
    start = in_drops(slug.from)
    first = (from - start).floor().to_int_clamped(0, slug.drops.size)
    last = (to - start).ceil().to_int_clamped(0, slug.drops.size)
    for i in first..last {
      color = color_of(slug.drops[i])
      end = min(start + F64(i + 1), to)
      if i > first and edit pieces.last() is some(previous) and previous.color == color {
        previous.to = end
      } else {
        pieces.push(Piece {
          from: max(max(start + F64(i), from) - overlap, max(start, 0.0)),
          to: end,
          color,
        })
      }
    }
  }

  pieces
}

// Specks ride along in each slug, so that even a full straw can be seen to flow.
fn pulp_between(joints: [Point], slugs: [Slug], from: F64, to: F64) -> Text {
  var path = ""
  for slug in slugs {
    first = speck_after(slug, max(in_drops(slug.from) + pulp_margin, from))
    last = speck_after(slug, min(in_drops(slug.to()) - pulp_margin, to))
    for speck in first..last {
      aside = F64((speck * 2).floor_mod(5) - 2) * 1.6
      path.add("M{xy(beside(joints, slug.traveled + F64(speck) * pulp_spacing, aside))}h0")
    }
  }

  path
}

fn speck_after(slug: Slug, place: F64) -> Int {
  ((place - slug.traveled) / pulp_spacing).ceil().to_int_clamped()
}

// A path along part of the straw, in one curve for each link or so.
fn along(joints: [Point], from: F64, to: F64, aside: F64 = 0.0) -> Text {
  curves = (to - from).round().to_int_clamped(1, tube.length_in_drops)
  step = (to - from) / F64(curves)
  var start = beside(joints, from, aside)
  var path = "M{xy(start)}"
  for i in 0..curves {
    middle = beside(joints, from + (F64(i) + 0.5) * step, aside)
    end = beside(joints, from + F64(i + 1) * step, aside)
    path.add("Q{xy(middle * 2.0 - start.mix(end, 0.5))} {xy(end)}")
    start = end
  }

  path
}

fn beside(joints: [Point], place: F64, aside: F64) -> Point {
  center = curve.point_at(joints, place)
  if aside == 0.0 { return center }
  center + curve.direction_at(joints, place).perpendicular() * aside
}
