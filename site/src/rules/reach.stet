// Works out what a press is meant to take hold of.
import ./kitchen { Handle, Kitchen }
import ./room { Point }
import ./straw { joint_of }
import ./tube { End }

const charm_radius = 17.0
const straw_radius = 10.0

// `slop` is how far a press may miss by. An end comes before the rest of the straw, and the straw
// before a glass or its books.
pub fn handle_at(toy: Kitchen, place: Point, slop: F64) -> Handle? {
  if end_near(toy, place, charm_radius + slop) is some(end) { return :joint(joint_of(end)) }
  if joint_near(toy, place, slop) is some(joint) { return :joint(movable_joint(toy, joint)) }
  index = try toy.lemonade.glasses.find_where(
    it => it.left() - slop <= place.x <= it.right() + slop and place.y >= it.rim()
  )
  :glass(index)
}

pub fn joint_near(toy: Kitchen, place: Point, slop: F64) -> Int? {
  nearest = try toy.straw.joints.find_min_by(joint => (joint - place).length())
  if (toy.straw.joints[nearest] - place).length() <= straw_radius + slop { nearest } else { none }
}

fn end_near(toy: Kitchen, place: Point, within: F64) -> End? {
  nearest = try End.all.min_by(end => distance_to(toy, end, place))
  if distance_to(toy, nearest, place) <= within { nearest } else { none }
}

fn distance_to(toy: Kitchen, end: End, place: Point) -> F64 {
  opening = toy.opening(end)
  min((opening.tip - place).length(), (opening.charm() - place).length())
}

// The part that's standing in a glass can't bend, so taking hold of it takes its end.
fn movable_joint(toy: Kitchen, joint: Int) -> Int {
  for end in End.all {
    if (joint - joint_of(end)).abs() <= toy.straw.upright_links(end) { return joint_of(end) }
  }

  joint
}
