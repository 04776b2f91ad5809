// Things to try, and how to tell that one has been done.
import ./kitchen { Kitchen }
import ./lemonade { Events }
import ./room
import ./sights { sight_in, siphons_from }
import ./tube { Both, End }

pub table Trick | title: Str             | how: Str {
  bubbles       | "Blow bubbles"         | "Dip one end, and blow into the other."
  merge         | "Merge two slugs"      | "In Chase, put a thumb on one end and keep blowing into the other."
  siphon        | "Siphon a glass dry"   | "Push one end to the very bottom, fill the straw, and keep the other end low."
  hang          | "Hang it from a thumb" | "Dip one end deep, put a thumb on the other, and lift the wet end out."
  fountain      | "Make a fountain"      | "Point one end at the ceiling, and blow some lemonade out of it."
  purple        | "Mix a purple drink"   | "Move pink into blue, until a glass has 100 drops of purple."
  train         | "Line up seven slugs"  | "Keep sipping while you dip the other end in and out. A key or a second finger helps."
}

const purple_amount = 100
const train_length = 7

// This is in pixels a second, and sends a drop about two inches up.
const fountain_speed = 450.0

// Some tricks take more than a moment, so this remembers a little from tick to tick.
pub type Judge {
  siphoned_glass: Int? = none,
  ticks_hanging: Int = 0,
  // While the judge is looking away, this is how her thumbs were when it began to.
  idle_thumbs: Both<Bool>? = none,
}

pub fn Judge.new() -> Judge { Judge {} }

// This one has seen nothing, and sees nothing until she next does something to the toy.
pub fn Judge.looking_away_from(toy: Kitchen) -> Judge {
  claim result.is_looking_away_from(toy)

  Judge { idle_thumbs: toy.thumbs }
}

pub spec fn Judge.is_looking_away_from(self, toy: Kitchen) -> Bool { @idle_thumbs == toy.thumbs }

// Returns the tricks that the latest tick has shown.
pub fn Judge.watch(edit self, toy: Kitchen, events: Events) -> List<Trick> {
  claim if old @is_looking_away_from(toy) and toy.is_left_alone() {
    result.is_empty() and identical(self, old self)
  }

  if @idle_thumbs == toy.thumbs and toy.is_left_alone() { return [] }
  @idle_thumbs = none
  @ticks_hanging = if sight_in(toy) == :held_by_thumb { @ticks_hanging + 1 } else { 0 }
  shown = Trick.all.filter(trick => @sees(trick, toy, events))
  @siphoned_glass = siphoned_glass(toy)
  shown
}

fn Judge.sees(self, trick: Trick, toy: Kitchen, events: Events) -> Bool {
  glasses = toy.lemonade.glasses
  match trick {
    :bubbles => sight_in(toy) == :bubbles
    :merge => events.merges > 0
    :siphon => @siphoned_glass is some(index) and glasses[index].amount == 0
    :hang => @ticks_hanging >= room.ticks_a_second
    :fountain => toy.lemonade.falling.any(drop => drop.velocity.y < -fountain_speed)
    :purple => glasses.any(it => it.amount >= purple_amount and it.tint.hue() == :purple)
    :train => toy.lemonade.tube.slugs.size >= train_length
  }
}

fn siphoned_glass(toy: Kitchen) -> Int? {
  toy.dipped_in(try End.all.first_where(end => siphons_from(toy, end)))
}
