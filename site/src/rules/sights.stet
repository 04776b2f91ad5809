// Notices what's going on, so that the page can explain it.
import ./flow
import ./kitchen { Kitchen }
import ./tube { End }

pub type Sight =
  | drowned_end
  | still_filling
  | at_her_lips
  | only_air
  | bubbles
  | squeeze
  | siphon
  | held_by_thumb

// Lemonade that's slower than this, in drops a second, counts as still.
const trickle = 1.5

// Lemonade that's within this many marks of an end looks to be hanging there.
const hanging_gap = 6 * tube.drop_length

pub fn sight_in(toy: Kitchen) -> Sight? {
  if End.all.any(end => toy.lips_at(end) is not none and toy.dipped_in(end) is not none) {
    return :drowned_end
  }

  sight_at(toy, :star) else sight_at(toy, :heart)
}

fn sight_at(toy: Kitchen, end: End) -> Sight? {
  (near, far) = (toy.opening(end), toy.opening(end.other()))
  inside = toy.lemonade.tube
  match near.cover {
    :lips(:sip, _) if inside.gap_at(end) <= 0 => if has_more_on_the_way(toy, end) {
      :still_filling
    } else {
      :at_her_lips
    }
    :lips(:sip, _) if inside.slugs.is_empty() and far.cover == :open => :only_air
    :lips(:blow, _) if far.cover == :thumb => :squeeze
    :lips(:blow, _) if toy.bubbles.are_coming() => :bubbles
    :open if siphons_from(toy, end) => :siphon
    :thumb if hangs_at(toy, end.other()) => :held_by_thumb
    else => none
  }
}

// Whether she's sipping from a glass at this end, and there's still air behind what's at her lips.
fn has_more_on_the_way(toy: Kitchen, lips: End) -> Bool {
  inside = toy.lemonade.tube
  flow.filling_end(toy.openings(), toy.lemonade.glasses) == lips
    and (inside.slugs.size > 1 or inside.gap_at(lips.other()) > 0)
}

// Whether a full straw is running from this end's glass to somewhere lower, with no help from her.
pub fn siphons_from(toy: Kitchen, end: End) -> Bool {
  [slug] = toy.lemonade.tube.slugs else return false
  slug.drops.size >= tube.length_in_drops
    and toy.lemonade.tube.outflow_at(end.other()) > trickle
    and End.all.all(it => toy.opening(it).cover == :open)
    and toy.dipped_in(end) is not none
    and level_at(toy, end) < level_at(toy, end.other())
}

// The height of the surface that an end is under, or else of its tip.
fn level_at(toy: Kitchen, end: End) -> F64 {
  toy.straw.tip(end).y - toy.opening(end).depth(toy.lemonade.glasses)
}

// Whether lemonade is staying put in an open end that points down.
fn hangs_at(toy: Kitchen, end: End) -> Bool {
  toy.opening(end).cover == :open
    and toy.opening(end).outward.y > 0.5
    and toy.dipped_in(end) is none
    and toy.lemonade.tube.gap_at(end) < hanging_gap
    and toy.lemonade.falling.is_empty()
}
