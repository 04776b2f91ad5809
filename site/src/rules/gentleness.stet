// Where she's breathing gently, and what has to be remembered of that from one tick to the next.
import ./opening { Opening }
import ./tube { Both, End }

pub fn gentle_end(openings: Both<Opening>) -> End? {
  End.all.first_where(end => openings.at(end).cover.is_gentle_breath())
}

pub data Memory {
  // Where she was breathing gently in the latest tick.
  last_gentle_end: End? = none,
  // A gentle breath has balanced the slugs on their air, and she has held them ever since. None of
  // that air fizzes out, or they would creep on after she lets go.
  is_poised: Bool = false,
}

// Whether her lips have just left the end where she was breathing gently. The slugs halt then.
pub fn Memory.has_let_go(self, openings: Both<Opening>) -> Bool {
  @last_gentle_end is some(lips) and openings.at(lips).cover is not :lips(_, _)
}

// Takes in what she's doing in a new tick.
pub fn Memory.note(edit self, openings: Both<Opening>) {
  @last_gentle_end = gentle_end(openings)
  @is_poised = (@is_poised or @last_gentle_end is not none) and is_held_at_one_end(openings)
}

// One end is open, and a thumb or a gentle breath has the other.
fn is_held_at_one_end(openings: Both<Opening>) -> Bool {
  End.all.any(end => {
    is_held = openings.at(end).cover == :thumb or openings.at(end).cover.is_gentle_breath()
    is_held and openings.at(end.other()).cover == :open
  })
}
