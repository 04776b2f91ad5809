// The ways that the table can be laid.
import ./coils
import ./curve
import ./glass { Glass }
import ./kitchen { Kitchen, lowest_floor }
import ./lemonade { Lemonade }
import ./room { Point, point }
import ./straw { Straw }
import ./tint { blue, pink, yellow }
import ./tube { Tube }

pub fn siphon() -> Kitchen {
  glasses = [
    Glass { floor: point(140.0, 340.0), amount: 420, tint: pink },
    Glass { floor: point(560.0, lowest_floor), amount: 240, tint: yellow },
    Glass { floor: point(760.0, lowest_floor), amount: 240, tint: blue },
    Glass { floor: point(1020.0, lowest_floor) },
  ]

  corners = [point(140.0, 338.0), point(140.0, 70.0), point(1020.0, 210.0), point(1020.0, 470.0)]
  laid(coils.wound_along(curve.rounded(corners)), Tube(), glasses)
}

fn laid(take joints: List<Point>, take inside: Tube, glasses: [Glass]) -> Kitchen {
  var bent = Straw(joints)
  bent.settle(glasses)
  Kitchen(bent, Lemonade(inside, glasses.list()))
}
