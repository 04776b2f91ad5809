// One line over the picture, which says what's happening or what to try.
import ./pencil
import ./play
import ./rules/scenes { Scene }
import ./rules/sights { Sight, sight_in }
import ./rules/tube { End }

const pencil_hint =
  "Draw a line, say from one glass to another. Any straw left over winds into loops."

const free_play_hint =
  "Now make your own mess. Drag an end into a glass, bend the straw, or lift a glass."

table hint_for(scene: Scene) -> Str {
  :chase      => "Hold Blow at the star end to chase the slugs along. You can drag the straw and glasses too."
  :siphon     => "Hold Sip at the heart end until the lemonade gets there, and then let go."
  :lucky_bend => "The straw is full, and waiting. Drag the heart down to a lower glass."
  :seesaw     => "Lift one of the two joined glasses, and then the other."
  :snail      => "Hold either Turn button, and the slugs crawl through the spiral."
  :stand      => "Dip the star. Put a Thumb on the heart, and Sip there. Carry the star to the cup, and Blow at the heart."
}

// The end that a scene's hint tells her to put her lips to.
table end_in_hint(scene: Scene) -> End? {
  :chase            => :star
  :siphon or :stand => :heart
  else              => none
}

table explanation(sight: Sight) -> Str {
  :drowned_end   => "She can't get her lips to that end. It's under the lemonade!"
  :still_filling => "Keep sipping! The air slips past, and there's more on the way."
  :at_her_lips   => "It has reached her lips, and she never swallows. Let go!"
  :only_air      => "Nothing but air. Drag the other end under some lemonade."
  :bubbles       => "Blub, blub, blub."
  :squeeze       => "The air has nowhere to go, so it squashes like a spring."
  :siphon        => "A siphon! It runs by itself while the far end is lower than the lemonade."
  :held_by_thumb => "No air can get past her thumb, so the lemonade hangs there."
}

// Lemonade that hangs from her thumb is the middle of the Stand's hint, and she still needs the
// rest.
fn news() -> Sight? {
  sight = try sight_in(play.toy)
  if sight == :held_by_thumb and play.scene == :stand { none } else { sight }
}

pub view Caption() {
  live sight = news()
  live is_hint_out_of_reach =
    end_in_hint(play.scene) is some(end) and play.toy.dipped_in(end) is not none

  <p class="caption" class.news={@sight is not none} role="status">
    if pencil.is_in_hand {
      {pencil_hint}
    } else if @sight is some(sight) {
      {explanation(sight)}
    } else if play.is_free_play or @is_hint_out_of_reach {
      {free_play_hint}
    } else {
      {hint_for(play.scene)}
    }
  </p>
}
