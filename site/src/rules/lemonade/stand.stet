// What Serve, Tip out and Next day do to the lemonade.
part of lemonade

// One glass is now empty, and the others, the straw, the air and the table have what they had.
pub spec fn Lemonade.has_emptied_only(self, index: Int, before: Lemonade) -> Bool {
  identical(@tube, before.tube)
    and identical(@falling, before.falling)
    and identical(@puddles, before.puddles)
    and @glasses.size == before.glasses.size
    and every i, was in before.glasses {
      identical(@glasses[i], if i == index { Glass { ..was, amount: 0 } } else { was })
    }
}

pub fn Lemonade.tip_out(edit self, index: Int) {
  claim @has_emptied_only(index, old self) and @served == old @served

  @bucket.add(@glasses[index].drink())
  @glasses[index].amount = 0
}

pub fn Lemonade.hand_over(edit self, index: Int) {
  claim @has_emptied_only(index, old self) and identical(@bucket, old @bucket)

  @served += @glasses[index].amount
  @glasses[index].amount = 0
}

// The three glasses are full of their own colors, and there isn't a drop anywhere else.
pub spec fn Lemonade.is_freshly_stocked(self) -> Bool {
  @glasses.size == 4
    and (every index, color in [tint.pink, tint.yellow, tint.blue] {
      @glasses[index].amount == 500 and identical(@glasses[index].tint, color)
    })
    and @glasses[stock.cup].amount == 0
    and @tube.amount() == 0
    and @falling.is_empty()
    and @puddles.is_empty()
    and @served == 0
    and @bucket.amount == 0
}

// Clears away the Stand's lemonade, and puts out as much again.
pub fn Lemonade.restock(edit self) {
  require @total == 1500 and @glasses.size == stock.cup + 1
  claim @is_freshly_stocked()

  self = Lemonade {
    tube: Tube(),
    glasses: stock.glasses_at(@glasses.map(it => it.floor)),
    total: @total,
  }
}
