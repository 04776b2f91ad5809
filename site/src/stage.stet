// The picture, from back to front.
import ./picture/backdrop { Backdrop }
import ./picture/glass_art { GlassBack, GlassFront }
import ./picture/spill_art { Falling, Puddles }
import ./picture/straw_art { StrawArt }
import ./play
import ./rules/room

pub view Stage() {
  <svg
    class="stage"
    viewBox="0 0 {room.width} {room.height}"
    role="group"
    aria-label="The kitchen table"
  >
    <Backdrop/>
    <Puddles puddles={play.toy.lemonade.puddles}/>
    for index, cup in play.toy.lemonade.glasses key index { <GlassBack cup={cup} index={index}/> }
    <Falling drops={play.toy.lemonade.falling}/>
    <StrawArt joints={play.toy.straw.joints} slugs={play.toy.lemonade.tube.slugs}/>
    for index, cup in play.toy.lemonade.glasses key index { <GlassFront cup={cup}/> }
  </svg>
}
