// The ways that the table can be laid.
import ./coils
import ./curve
import ./glass { Glass }
import ./kitchen { Kitchen }
import ./lemonade { Lemonade }
import ./placing { lowest_floor }
import ./room { Point, point }
import ./straw { Straw }
import ./tint { Tint, blue, pink, yellow }
import ./tube { End, Tube }

pub table Scene | title: Str   | total: Int {
  chase         | "Chase"      | 1000
  siphon        | "Siphon"     | 900
  lucky_bend    | "Lucky bend" | 800
  seesaw        | "Seesaw"     | 900
  snail         | "Snail"      | 700
  stand         | "Stand"      | 1500
}

pub fn Scene.lay(self) -> Kitchen {
  match self {
    :chase => chase()
    :siphon => siphon()
    :lucky_bend => lucky_bend()
    :seesaw => seesaw()
    :snail => snail()
    :stand => stand()
  }
}

// Whether what the scene was laid out for is over.
pub fn Scene.is_played_out(self, toy: Kitchen) -> Bool {
  match self {
    :chase | :snail => toy.lemonade.tube.slugs.is_empty()
    :siphon | :lucky_bend => toy.dipped_in(:star) is none
    :seesaw => End.all.any(end => toy.dipped_in(end) is none)
    :stand => false
  }
}

// A slug starts partway up the side of each loop, so they're all swinging when the page opens.
fn chase() -> Kitchen {
  joints =
    wound([point(125.0, 130.0), point(1055.0, 250.0), point(1055.0, 400.0)], plain_end: 170.0)
  var inside = Tube()
  for i, coil in coils.loops_in(joints).sorted_by(it => it.from) {
    inside.load(coil.from + i % 2, 13, [pink, yellow, blue][i % 3])
  }

  glasses = [
    Glass { floor: point(170.0, 542.0), amount: 360, tint: pink },
    Glass { floor: point(400.0, 618.0), amount: 300, tint: yellow },
    on_table(630.0, 275, blue),
    empty(1055.0),
  ]

  laid(joints, inside, glasses)
}

fn siphon() -> Kitchen {
  high = Glass { floor: point(140.0, 340.0), amount: 420, tint: pink }
  corners = [point(140.0, 338.0), point(140.0, 70.0), point(1020.0, 210.0), point(1020.0, 470.0)]
  laid(wound(corners), Tube(), [
    high,
    on_table(560.0, 240, yellow),
    on_table(760.0, 240, blue),
    empty(1020.0),
  ])
}

// The straw is already full, and only its raised end keeps it from running.
fn lucky_bend() -> Kitchen {
  high = Glass { floor: point(140.0, 380.0), amount: 150, tint: blue }
  corners = [point(140.0, 378.0), point(140.0, 130.0), point(980.0, 400.0), point(1050.0, 130.0)]
  var inside = Tube()
  inside.load(0, 190, blue)
  laid(wound(corners, plain_end: 360.0), inside, [
    high,
    on_table(600.0, 300, pink),
    on_table(1040.0, 160, yellow),
  ])
}

// Two glasses are joined by a full straw, so their surfaces seek the same height.
fn seesaw() -> Kitchen {
  left = Glass { floor: point(170.0, 542.0), amount: 330, tint: yellow }
  right = Glass { floor: point(1030.0, 542.0), amount: 70, tint: blue }
  corners = [point(170.0, 540.0), point(170.0, 150.0), point(1030.0, 150.0), point(1030.0, 540.0)]
  var inside = Tube()
  inside.load(0, 100, yellow)
  inside.load(100, 100, blue)
  laid(wound(corners, plain_end: 380.0), inside, [left, on_table(600.0, 300, pink), right])
}

// Turning a spiral carries its slugs outward, as a screw would.
fn snail() -> Kitchen {
  spiral = List.filled_by(400, i => {
    angle = F64(i) * 0.06
    point(600.0, 250.0) + point(angle.cos(), angle.sin()) * (48.0 + 8.0 * angle)
  })

  var inside = Tube()
  inside.load(4, 10, pink)
  inside.load(44, 20, yellow)
  inside.load(112, 30, blue)
  glasses = [
    on_table(150.0, 340, pink),
    empty(430.0),
    empty(600.0),
    empty(770.0),
    on_table(1050.0, 300, blue),
  ]
  laid(coils.wound_along(spiral), inside, glasses)
}

// The straw keeps clear of the top and the right, where the customers are.
fn stand() -> Kitchen {
  var bent =
    Straw(wound([point(120.0, 350.0), point(120.0, 160.0), point(860.0, 160.0)], plain_end: 190.0))
  bent.settle([])
  raised = [120.0, 310.0, 500.0].map(x => point(x, 580.0))
  Kitchen.new_stand(bent, raised + [point(760.0, lowest_floor)])
}

fn on_table(x: F64, amount: glass.Amount, color: Tint) -> Glass {
  Glass { floor: point(x, lowest_floor), amount, tint: color }
}

fn empty(x: F64) -> Glass { Glass { floor: point(x, lowest_floor) } }

fn wound(corners: [Point], plain_end: F64 = coils.plain_end_length) -> List<Point> {
  coils.wound_along(curve.rounded(corners), plain_end: plain_end)
}

fn laid(take joints: List<Point>, take inside: Tube, glasses: [Glass]) -> Kitchen {
  var bent = Straw(joints)
  bent.settle(glasses)
  Kitchen(bent, Lemonade(inside, glasses.list()))
}
