// The picture, from back to front.
import ./keys
import ./pencil
import ./picture/backdrop { Backdrop }
import ./picture/end_art { Child, Marker, Thumb }
import ./picture/glass_art { CupMarks, GlassBack, GlassFront }
import ./picture/paint { xy }
import ./picture/spill_art { Falling, Puddles, Rising, Sponge }
import ./picture/stand_art { Stall }
import ./picture/straw_art { StrawBacking, StrawPart, StrawShadow }
import ./play
import ./pointer
import ./rules/glass { Glass }
import ./rules/kitchen { Handle }
import ./rules/room
import ./rules/straw { joint_of }
import ./rules/tube { End }

const links_a_foot = 25

pub view Stage() {
  live ends = play.toy.openings()
  live front = play.toy.straw.in_front_of(play.toy.lemonade.glasses)

  <svg
    class="stage cursor-{pointer.cursor().name}"
    viewBox="0 0 {room.width} {room.height}"
    role="group"
    aria-label="The kitchen table"
    on.pointerdown={pointer.press(event)}
    on.pointermove={pointer.move(event)}
    on.pointerup={pointer.lift(event)}
    on.pointercancel={pointer.lose(event)}
    on.dblclick={pointer.double_click(event)}
  >
    <Backdrop/>
    if play.toy.day is some(today) {
      <Stall today={today} bucket={play.toy.lemonade.bucket} is_thanking={play.is_thanking}/>
    }
    <Puddles puddles={play.toy.lemonade.puddles}/>
    for index, glass in play.toy.lemonade.glasses key index {
      <GlassBack glass={glass} index={index}/>
    }
    <Falling drops={play.toy.lemonade.falling.filter(it => not it.is_in_front)}/>
    for end in End.all {
      if @ends.at(end).cover is :lips(_, _) { <Child at={@ends.at(end)}/> }
    }
    <StrawShadow joints={play.toy.straw.joints}/>
    <StrawBetween from={joint_of(:star)} to={@front.from}/>
    <StrawBetween from={@front.to} to={joint_of(:heart)}/>
    for index, glass in play.toy.lemonade.glasses key index {
      <Movable handle={:glass(index)} id="glass-{index + 1}" aria-label={describe(glass, index)}>
        <GlassFront glass={glass}/>
        if play.toy.is_the_cup(index) { <CupMarks cup={glass} order={play.toy.day?.order()}/> }
      </Movable>
    }
    <Rising bubbles={play.toy.bubbles.rising} glasses={play.toy.lemonade.glasses}/>
    <Falling drops={play.toy.lemonade.falling.filter(it => it.is_in_front)}/>
    <StrawBacking
      joints={play.toy.straw.joints}
      from={@front.from}
      to={@front.to}
      glasses={play.toy.lemonade.glasses}
    />
    <StrawBetween from={@front.from} to={@front.to}/>
    for end in End.all {
      if @ends.at(end).cover == :thumb { <Thumb at={@ends.at(end)}/> }
      <Movable handle={:joint(joint_of(end))} aria-label="The {end.name} end">
        <Marker end={end} at={@ends.at(end)}/>
      </Movable>
    }
    for feet in 1..tube.length_in_drops / links_a_foot { <StrawStop feet={feet}/> }
    if play.toy.is_mopping and play.toy.lemonade.puddles.first() is some(puddle) {
      <Sponge over={puddle}/>
    }
    if not pencil.line.is_empty() {
      <polyline class="pencil-line" points={pencil.line.map(xy).join(" ")}/>
    }
  </svg>
}

view StrawBetween(from: Int, to: Int) {
  <StrawPart
    joints={play.toy.straw.joints}
    slugs={play.toy.lemonade.tube.slugs}
    from={from}
    to={to}
  />
}

// A place where the keyboard can take hold of the straw. It shows only while it has the focus.
view StrawStop(feet: Int) {
  live joint = feet * links_a_foot
  live place = play.toy.place_of(:joint(@joint))

  <g on.keydown.enter={if not event.repeat { play.toggle_loop(@joint) }}>
    <Movable
      handle={:joint(@joint)}
      aria-label="The straw, {feet.with_noun("foot", "feet")} from the star"
    >
      <circle class="straw-stop" cx={@place.x} cy={@place.y} r="17"/>
    </Movable>
  </g>
}

// A press has to give this the focus, or her next key could go to a scene's tab or to Start over.
view Movable(handle: Handle, children: view(), ...g) {
  <g
    tabindex="0"
    role="application"
    aria-roledescription="moves with the arrow keys"
    on.keydown={keys.nudge(event, handle)}
    ...
  >
    children()
  </g>
}

fn describe(glass: Glass, index: Int) -> Text {
  contents = if glass.amount == 0 { "empty" } else { "{glass.tint.hue().name} lemonade" }
  if play.toy.is_the_cup(index) { "The cup, {contents}" } else { "Glass {index + 1}, {contents}" }
}
