import ./helpers { drag }
import ./room { point }
import ./scenes { Scene }

// These are a mouse on a laptop, and a finger on two phones.
const slops = [10.0, 44.0, 55.0]

// Points all over the inside of a glass.
fn places_on(toy: Kitchen, index: Int) -> List<Point> {
  floor = toy.place_of(:glass(index))
  List.filled_by(12 * 16, i => floor + point(F64(i % 12 * 10 - 55), F64(-5 - i / 12 * 10)))
}

test "a press on a glass that holds an end takes the glass, unless it's on or near a charm" {
  set_time_limit(3m)
  ends: List<End> = each([End.star].list(), [End.heart].list(), End.all.list())
  (x, y) = (each(560.0, 600.0), each(520.0, 590.0, 655.0))
  var toy = Scene.seesaw.lay()
  for i, end in ends { drag(edit toy, :joint(joint_of(end)), x + 40.0 * F64(i), y) }
  for slop in slops {
    places = places_on(toy, 1)
    expect places.count(it => handle_at(toy, it, slop) == :glass(1)) > places.size / 2
    for place in places {
      end = ends.min_by(it => (toy.opening(it).charm() - place).length()) else panic("it has one")
      miss = (toy.opening(end).charm() - place).length() - 17.0
      if miss < 8.0 { expect handle_at(toy, place, slop) == :joint(joint_of(end)) }
      if miss > 25.0 { expect handle_at(toy, place, slop) == :glass(1) }
    }
  }
}

test "a press on straw that passes in front of a glass takes that straw, even if it holds an end" {
  var toy = Scene.seesaw.lay()
  index = each(0, 1)
  glass = toy.lemonade.glasses[index]
  drag(edit toy, :joint(70), glass.floor.x, glass.floor.y - 70.0)
  for slop in slops {
    for joint in 66..=74 {
      place = toy.straw.joints[joint]
      is_behind_the_star = (place - point(139.0, 517.5)).length() < 17.0
      expect glass.surrounds(place)
      expect handle_at(toy, place, slop) == :joint(if is_behind_the_star { 0 } else { joint })
    }
  }
}

test "a press on the count of a glass that holds an end takes the glass, down to a phone's label" {
  toy = Scene.seesaw.lay()
  place = toy.place_of(:glass(0)) + point(each(-20.0, 0.0, 55.0), each(20.0, 45.0, 60.0))
  expect handle_at(toy, place, each(slops)) == :glass(0)
}
