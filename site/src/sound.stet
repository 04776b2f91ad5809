// Plinks and blubs, which are made up on the spot.
import browser
import icons { Icon }
import ./play

var is_on = false

// A browser allows sound only after a click, so this is made when the sound is first turned on.
var audio: AudioContext? = none

pub view SoundSwitch() {
  <button class="ghost icon" aria-label="Sound" aria-pressed={@is_on} on.click={toggle()}>
    <Icon name={if @is_on { icons.volume_2 } else { icons.volume_x }}/>
  </button>
}

fn toggle() {
  if @audio is none and window.supports("AudioContext") { @audio = AudioContext() }
  @is_on = not @is_on
  if @is_on { blip(600.0) }
}

task listen {
  run while @is_on
  restart on play.scene

  loop {
    amounts_before = play.toy.lemonade.glasses.map(it => it.amount)
    spilled_before = play.toy.lemonade.tally().puddles
    await sleep(Duration.from_ms(50 + Random.below(50)))

    // A glass rings higher as it fills.
    for index, glass in play.toy.lemonade.glasses {
      if amounts_before.get(index) is some(before) and glass.amount > before {
        blip(420.0 + F64(glass.amount) * 1.5)
      }
    }

    if play.toy.lemonade.tally().puddles > spilled_before { blip(1400.0, volume: 0.03) }
    if not play.toy.bubbles.rising.is_empty() and Window.is_visible() { blip(170.0, volume: 0.2) }
  }
}

// A drip or a bubble sounds like a short note whose pitch rises as it dies away.
fn blip(pitch: F64, volume: F64 = 0.08) {
  context = @audio else return
  (start, end) = (context.current_time, context.current_time + 0.11)
  varied = pitch * (0.85 + F64(Random.below(30)) / 100.0)
  tone = OscillatorNode(context)
  tone.frequency.set_value_at_time(varied, start)
  tone.frequency.exponential_ramp_to_value_at_time(varied * 2.0, end)
  loudness = GainNode(context)
  loudness.gain.set_value_at_time(volume, start)
  loudness.gain.exponential_ramp_to_value_at_time(0.001, end)
  tone.connect(loudness)
  loudness.connect(context.destination)
  tone.start(start)
  tone.stop(end)
}
