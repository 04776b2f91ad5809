// What her hand does to the straw and the glasses: drags, arrow keys, loops and drawn lines.
part of kitchen

pub type Handle = joint(Int) | glass(Int)

// After she lets go, what she held has `ticks_left` to finish getting to where she took it.
pub data Grip { handle: Handle, toward: Point, ticks_left: Int? = none }

const follow_through = room.ticks_a_second

pub fn Kitchen.place_of(self, handle: Handle) -> Point {
  match handle {
    :joint(index) => @straw.joints[index]
    :glass(index) => @lemonade.glasses[index].floor
  }
}

pub fn Kitchen.pull(edit self, handle: Handle, toward: Point) {
  var aim = room.within_reach(toward)
  if End.all.first_where(it => handle == :joint(straw.joint_of(it))) is some(end) {
    aim = @straw.stopped_by_floor(end, @aim_for(handle), aim, @lemonade.glasses)
  }

  @grip = Grip { handle, toward: aim }
}

// Where she's taking a thing, or else where it is.
fn Kitchen.aim_for(self, handle: Handle) -> Point {
  if @grip is some(grip) and grip.handle == handle { grip.toward } else { @place_of(handle) }
}

pub fn Kitchen.let_go(edit self) {
  if edit @grip is some(grip) and grip.ticks_left is none { grip.ticks_left = follow_through }
}

// Nudges add up, even if they come faster than the thing can move. It may be blocked, though, so
// one that turns back starts from where the thing is.
pub fn Kitchen.nudge(edit self, handle: Handle, move: Point) {
  (here, aim) = (@place_of(handle), @aim_for(handle))
  turns_back = (aim - here).dot(move) < 0.0
  @pull(handle, (if turns_back { here } else { aim }) + move)
  @let_go()
}

fn Kitchen.follow_grip(edit self) {
  grip = @grip else {
    @straw.undo_any_snag()
    @straw.seat_ends(@lemonade.glasses)
    if not @straw.is_resting { @straw.bend(@lemonade.glasses, none) }
    return
  }

  match grip.handle {
    :joint(joint) => {
      @straw.stop_springing()
      @straw.bend(@lemonade.glasses, Pull {
        joint,
        toward: grip.toward,
        strength: straw.hand_strength,
      })
    }
    :glass(index) => {
      floor = placing.next_floor(@lemonade.glasses, index, grip.toward)
      if floor != @place_of(grip.handle) and @straw.stands_in(index) { @straw.stop_springing() }
      @lemonade.move_glass(index, floor)
      @straw.bend(@lemonade.glasses, none)
    }
  }

  if grip.ticks_left is some(left) {
    @grip = if left > 0 { Grip { ..grip, ticks_left: left - 1 } } else { none }
  }
}

// The star end goes where the line starts.
pub fn Kitchen.bend_along(edit self, line: [Point]) {
  @grip = none
  @straw.change_to(coils.wound_along(curve.rounded(line)), @lemonade.glasses)
}

// Adds a loop at a joint, or else wherever there's room. Returns false if there's no slack for it.
pub fn Kitchen.add_loop(edit self, joint: Int? = none) -> Bool {
  shape = @straw.shape()
  @refit(coils.with_loop(shape, joint else coils.roomiest_joint(shape)))
}

// Undoes the smallest loop that a joint is in, or else the smallest of all. Returns false if
// there's no such loop.
pub fn Kitchen.remove_loop(edit self, joint: Int? = none) -> Bool {
  shape = @straw.shape()
  found: coils.Stretch? = if joint is some(at) {
    coils.loop_at(shape, at)
  } else {
    coils.loops_in(shape).first()
  }

  cut = found else return false
  @refit(coils.without_loop(shape, cut))
}

fn Kitchen.refit(edit self, take shape: List<Point>) -> Bool {
  @grip = none
  @straw.refit(shape, @lemonade.glasses)
}
