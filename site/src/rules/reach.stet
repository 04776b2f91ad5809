// Works out what a press is meant to take hold of.
import ./glass
import ./kitchen { Handle, Kitchen }
import ./room { Point }
import ./straw { joint_of }
import ./tube { End }

const charm_radius = 17.0
const straw_radius = 10.0

// On a glass that holds an end, a press may miss by only this much, which leaves most of the glass
// to be pressed.
const charm_slop_on_a_glass = 20.0
const straw_slop_on_a_glass = 2.0

// A glass includes the number under it, which on a phone reaches this far below its floor.
const number_depth = 63.0

// The Stand's cup has a handle, which sticks out this far to the right.
const handle_width = 40.0

// `slop` is how far a press may miss by. An end comes before the rest of the straw, and the straw
// before a glass or its books.
pub fn handle_at(toy: Kitchen, place: Point, slop: F64) -> Handle? {
  if holder_at(toy, place) is some(index) {
    return handle_over_glass(toy, place, slop) else :glass(index)
  }

  if end_near(toy, place, charm_radius + slop) is some(end) { return :joint(joint_of(end)) }
  if joint_near(toy, place, slop) is some(joint) { return :joint(movable_joint(toy, joint)) }
  for index, it in toy.lemonade.glasses {
    right = it.right() + (if toy.is_the_cup(index) { handle_width } else { 0.0 })
    if it.left() - slop <= place.x <= right + slop and place.y >= it.rim() { return :glass(index) }
  }

  none
}

// The glass that's at this place, if it holds an end.
fn holder_at(toy: Kitchen, place: Point) -> Int? {
  End.all.filter_map(end => toy.opening(end).glass).first_where(index => {
    holder = toy.lemonade.glasses[index]
    holder.left() - glass.wall_thickness <= place.x <= holder.right() + glass.wall_thickness
      and holder.rim() <= place.y <= holder.floor.y + number_depth
  })
}

// What a press is right on comes before a charm that it has only just missed.
fn handle_over_glass(toy: Kitchen, place: Point, slop: F64) -> Handle? {
  end = try End.all.min_by(it => (toy.opening(it).charm() - place).length())
  miss = (toy.opening(end).charm() - place).length() - charm_radius
  if miss > 0.0 and joint_near(toy, place, slop) is some(joint) { return :joint(joint) }
  if miss <= min(slop, charm_slop_on_a_glass) { :joint(joint_of(end)) } else { none }
}

// She can't reach through a glass to the end that's inside it.
pub fn joint_near(toy: Kitchen, place: Point, slop: F64) -> Int? {
  if holder_at(toy, place) is none { return nearest_within(toy.straw.joints, place, slop) }
  front = toy.straw.in_front_of(toy.lemonade.glasses)
  clear_of_rims = toy.straw.joints[front.from + 1..max(front.to, front.from + 1)]
  front.from + 1 + (try nearest_within(clear_of_rims, place, straw_slop_on_a_glass))
}

fn nearest_within(joints: [Point], place: Point, slop: F64) -> Int? {
  nearest = try joints.find_min_by(joint => (joint - place).length())
  if (joints[nearest] - place).length() <= straw_radius + slop { nearest } else { none }
}

fn end_near(toy: Kitchen, place: Point, within: F64) -> End? {
  nearest = try End.all.min_by(end => distance_to(toy, end, place))
  if distance_to(toy, nearest, place) <= within { nearest } else { none }
}

fn distance_to(toy: Kitchen, end: End, place: Point) -> F64 {
  opening = toy.opening(end)
  min((opening.tip - place).length(), (opening.charm() - place).length())
}

// The part that's standing in a glass can't bend, so taking hold of it takes its end.
fn movable_joint(toy: Kitchen, joint: Int) -> Int {
  for end in End.all {
    if (joint - joint_of(end)).abs() <= toy.straw.upright_links(end) { return joint_of(end) }
  }

  joint
}
