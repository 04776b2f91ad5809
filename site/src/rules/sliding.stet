// What a tick may do to the places of the drops in the straw. It's only for claims, and says it
// drop by drop, since a slug that has merged can no longer be picked out.
import ./tube { Both, Slug, are_apart, drop_length, longest_step, middle, places, trimmed }

// No drop jumps, so slugs can't merge from afar. Drops that touched still do, so no slug splits.
pub spec fn has_only_slid(before: [Int], after: [Int]) -> Bool {
  before.size == after.size
    and every i in 0..before.size { -longest_step <= after[i] - before[i] <= longest_step }
    and every i in 1..before.size {
      if before[i] - before[i - 1] == drop_length { after[i] - after[i - 1] == drop_length }
    }
}

// With a longer step, one drop could pass for the next.
claim 2 * longest_step < drop_length

pub proof fn whole_slugs_slide(before: [Slug], after: [Slug]) {
  require are_apart(before) and before.size == after.size
  require every i, was in before {
    0 < was.drops.size
      and was.drops.size == after[i].drops.size
      and -longest_step <= after[i].from - was.from <= longest_step
  }

  claim has_only_slid(places(before), places(after))
  claim if before.last() is some(slug) { places(before).last() == slug.to() - drop_length }

  if before.size > 0 {
    last = before.size - 1
    whole_slugs_slide(before[..last], after[..last])
    prove places(before) == places(before[..last]) + before[last].places()
    prove places(after) == places(after[..last]) + after[last].places()
  }
}

pub proof fn the_middle_slides(before: [Int], after: [Int], cuts: Both<Bool>) {
  require has_only_slid(before, after)
  claim has_only_slid(middle(before, cuts), middle(after, cuts))
}
