// The picture, from back to front.
import ./picture/backdrop { Backdrop }
import ./picture/end_art { Child, Marker, Thumb }
import ./picture/glass_art { GlassBack, GlassFront }
import ./picture/spill_art { Falling, Puddles, Rising }
import ./picture/straw_art { StrawArt }
import ./play
import ./rules/room
import ./rules/tube { End }

pub view Stage() {
  <svg
    class="stage"
    viewBox="0 0 {room.width} {room.height}"
    role="group"
    aria-label="The kitchen table"
  >
    <Backdrop/>
    <Puddles puddles={play.toy.lemonade.puddles}/>
    for index, cup in play.toy.lemonade.glasses key index { <GlassBack cup={cup} index={index}/> }
    <Falling drops={play.toy.lemonade.falling}/>
    for end in End.all {
      if play.toy.opening(end).cover is :blowing | :sipping { <Child at={play.toy.opening(end)}/> }
    }
    <StrawArt joints={play.toy.straw.joints} slugs={play.toy.lemonade.tube.slugs}/>
    for index, cup in play.toy.lemonade.glasses key index { <GlassFront cup={cup}/> }
    <Rising bubbles={play.toy.bubbles.rising} glasses={play.toy.lemonade.glasses}/>
    for end in End.all {
      at = play.toy.opening(end)
      if at.cover == :thumb { <Thumb at={at}/> }
      <Marker end={end} at={at}/>
    }
  </svg>
}
