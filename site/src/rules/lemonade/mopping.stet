// Mop up takes the puddles away, a drop at a time.
part of lemonade

spec fn has_room_and_matches(home: Glass, drop: Tint) -> Bool {
  0 < home.amount < glass.capacity and home.tint.hue() == drop.hue()
}

// A glass of the drop's own color comes first, then an empty one, and then any that has room.
spec fn is_a_best_home(home: Glass, drop: Tint, among: [Glass]) -> Bool {
  if any it in among { has_room_and_matches(it, drop) } {
    has_room_and_matches(home, drop)
  } else if any it in among { it.amount == 0 } {
    home.amount == 0
  } else {
    home.amount < glass.capacity
  }
}

// Moves one drop from a puddle to the glass that suits it. Returns false if the table is dry or
// every glass is full.
pub fn Lemonade.mop(edit self) -> Bool {
  claim identical(@tube, old @tube)
  claim in_puddles(@puddles) == in_puddles(old @puddles) - (if result { 1 } else { 0 })
  claim result == (old @puddles.size > 0 and any it in old @glasses { it.amount < glass.capacity })
  claim if not result { identical(self, old self) }
  claim @glasses.size == old @glasses.size
  claim every i, was in old @glasses {
    identical(@glasses[i], was)
      or (result
        and @glasses[i].amount == was.amount + 1
        and is_a_best_home(was, (old @puddles)[0].tint, old @glasses))
  }

  spilled = @puddles.first()?.tint else return false
  index = @glasses.find_min_by(it => it.mismatch(spilled)) else return false
  if not @glasses[index].add(spilled) { return false }
  spills.soak_up(edit @puddles)
  true
}

// Moves one drop from a puddle to the bucket. Returns false if the table is dry.
pub fn Lemonade.mop_into_bucket(edit self) -> Bool {
  claim result == (old @puddles.size > 0)
  claim identical(self, Lemonade { ..old self, puddles: @puddles, bucket: @bucket })
  claim @bucket.amount == old @bucket.amount + (if result { 1 } else { 0 })

  spilled = @puddles.first()?.tint else return false
  @bucket.add(Drink { amount: 1, tint: spilled })
  spills.soak_up(edit @puddles)
  true
}
