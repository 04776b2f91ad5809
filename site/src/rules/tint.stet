// The color of some lemonade, as its shares of three dyes. The shares add up to 1.
pub data Tint { yellow: F64 = 0.0, pink: F64 = 0.0, blue: F64 = 0.0 }
pub Tint is vector

pub const yellow = Tint { yellow: 1.0 }
pub const pink = Tint { pink: 1.0 }
pub const blue = Tint { blue: 1.0 }

pub type Dye = pink | yellow | blue
pub type Hue = yellow | pink | blue | orange | green | purple | brown

// A color's recipe is equal parts of these.
pub fn Hue.dyes(self) -> List<Dye> {
  match self {
    :yellow => [:yellow]
    :pink => [:pink]
    :blue => [:blue]
    :orange => [:pink, :yellow]
    :green => [:yellow, :blue]
    :purple => [:pink, :blue]
    :brown => [:pink, :yellow, :blue]
  }
}

pub fn Hue.recipe(self) -> Tint {
  var parts = Tint {}
  for dye in @dyes() { parts += dye.tint() }
  parts / F64(@dyes().size)
}

pub fn Dye.tint(self) -> Tint {
  match self {
    :pink => pink
    :yellow => yellow
    :blue => blue
  }
}

pub fn Tint.share_of(self, dye: Dye) -> F64 {
  match dye {
    :pink => @pink
    :yellow => @yellow
    :blue => @blue
  }
}

// So many drops, stirred to one color.
pub data Drink { amount: Int = 0, tint: Tint = yellow }

pub fn Drink.add(edit self, added: Drink) {
  require @amount >= 0 and added.amount > 0
  claim @amount == old @amount + added.amount

  @amount += added.amount
  @tint += (added.tint - @tint) * (F64(added.amount) / F64(@amount))
}

// Stirring leaves a share out by less than this, so 20 drops in 100 may come to 0.19999999999.
pub const rounding = 1e-9

// A dye with a smaller share than this doesn't change what a color is called.
const noticeable_share = 0.2 - rounding

// The tint of `amount` drops of this one, once one more drop has been stirred in.
pub fn Tint.stirred(self, amount: Int, added: Tint) -> Tint {
  self + (added - self) / (F64(amount) + 1.0)
}

// One of the tints, once it has traded with the one before it.
spec fn half_blended(tints: [Tint], share: F64, i: Int) -> Tint {
  require 0 <= i < tints.size

  if i == 0 {
    tints[0]
  } else {
    tints[i] - (tints[i] - half_blended(tints, share, i - 1)) * share
  }
}

// The same, once it has traded with the next one too.
pub spec fn blended(tints: [Tint], share: F64, i: Int) -> Tint {
  require 0 <= i < tints.size

  half = half_blended(tints, share, i)
  if i == tints.size - 1 { half } else { half + (tints[i + 1] - half) * share }
}

// Has each tint trade a share of itself with the next.
pub fn blend(edit tints: [Tint], share: F64) {
  claim every i, it in tints { identical(it, blended(old tints, share, i)) }

  for i in 1..tints.size {
    invariant tints.size == 0 or identical(tints[i - 1], half_blended(old tints, share, i - 1))
    invariant every k in i..tints.size { identical(tints[k], (old tints)[k]) }

    traded = (tints[i] - tints[i - 1]) * share
    tints[i - 1] += traded
    tints[i] -= traded
  }
}

pub fn Tint.hue(self) -> Hue {
  hue_of(@yellow >= noticeable_share, @pink >= noticeable_share, @blue >= noticeable_share)
}

table hue_of(has_yellow: Bool, has_pink: Bool, has_blue: Bool) -> Hue {
  true  | false | false => :yellow
  false | true  | false => :pink
  false | false | true  => :blue
  true  | true  | false => :orange
  true  | false | true  => :green
  false | true  | true  => :purple
  _     | _     | _     => :brown
}

expect yellow.stirred(0, blue) == blue
expect yellow.stirred(3, blue) == Tint { yellow: 0.75, blue: 0.25 }
expect yellow.stirred(9, blue).hue() == :yellow
expect yellow.stirred(1, blue).hue() == :green
expect yellow.stirred(1, pink).hue() == :orange
expect blue.stirred(1, pink).hue() == :purple
expect blue.stirred(1, pink).stirred(2, yellow).hue() == :brown

// A dye counts once it's a fifth of the mix.
expect Tint { yellow: 0.81, blue: 0.19 }.hue() == :yellow
expect Tint { yellow: 0.8, blue: 0.2 }.hue() == :green
