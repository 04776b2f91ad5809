import icons { Icon }
import widgets/tabs
import widgets/toasts
import ./caption { Caption }
import ./controls { Controls }
import ./hands
import ./keys
import ./pencil
import ./play
import ./pointer
import ./rules/lemonade { Lemonade }
import ./rules/scenes { Scene }
import ./scorecard { Scorecard }
import ./sound { SoundSwitch }
import ./stage { Stage }
import ./tally { Tally }

// Lemonade is made only by laying a scene, and every method of a Kitchen keeps its total.
claim never uses Lemonade.new except [play.lay]
claim never uses play.lay except [start]

// Only finished tricks are saved.
claim never uses Storage.set except [scorecard.award]

view Page() {
  <main class="light" on.keydown={keys.press(event)} on.keyup={keys.release(event)}>
    <Header/>
    <tabs.Panel id="scenes" class="toy">
      <Caption/>
      <Stage/>
      <Controls/>
    </tabs.Panel>
    <aside><Scorecard/><Tally/></aside>
    <toasts.ToastList/>
  </main>
}

view Header() {
  <header>
    <h1><img src="/lemon.svg" alt=""/>"The Corkscrew Straw"</h1>
    <tabs.Tabs
      id="scenes"
      aria-label="Scenes"
      items={Scene.all}
      selected={play.scene}
      on.select={start(value)}
    >
      view label(scene) { {scene.title} }
    </tabs.Tabs>
    <button class="ghost" aria-label="Start over" on.click={start(play.scene)}>
      <Icon name={icons.undo_2}/><span class="wide-only">"Start over"</span>
    </button>
    <SoundSwitch/>
  </header>
}

// Nothing that was under way carries over, since the new table may not even have the same glasses.
fn start(scene: Scene) {
  pointer.cancel()
  pencil.put_down()
  hands.take_away()
  play.lay(scene)
}
