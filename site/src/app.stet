import icons { Icon }
import widgets/tabs
import widgets/toasts
import ./caption { Caption }
import ./controls { Controls }
import ./counter { Counter }
import ./hands
import ./keys
import ./pencil
import ./play
import ./pointer
import ./rules/kitchen { Kitchen }
import ./rules/lemonade { Lemonade }
import ./rules/scenes { Scene }
import ./scorecard { Scorecard }
import ./sound { SoundSwitch }
import ./stage { Stage }
import ./tally { Tally }

// Once the page is open, lemonade is made only by Start over.
claim never uses Lemonade.new except [play.start_over]
claim never uses play.start_over except [start_over]

// Only the Stand's own buttons serve, tip out, send a customer away or restock.
claim never uses Kitchen.serve except [play.serve]
claim never uses Kitchen.tip_out except [play.tip_out]
claim never uses Kitchen.sell_out except [play.sell_out]
claim never uses Kitchen.next_day except [play.next_day]

// Only finished tricks and her best day are saved.
claim never uses Storage.set except [scorecard.award, scorecard.record_day]

view Page() {
  <main class="light" on.keydown={keys.press(event)} on.keyup={keys.release(event)}>
    <Header/>
    <tabs.Panel id="scenes">
      // This takes the focus of a press, or the panel would, and her next key would outline it.
      <div class="toy" tabindex="-1">
        <Caption/>
        <Stage/>
        if play.toy.day is some(today) { <Counter today={today}/> }
        <Controls/>
      </div>
    </tabs.Panel>
    <aside><Scorecard/><Tally/></aside>
    <toasts.ToastList/>
  </main>
}

view Header() {
  <header>
    <h1><img src="/lemon.svg" alt=""/><span>"The Corkscrew Straw"</span></h1>
    <tabs.Tabs
      id="scenes"
      aria-label="Scenes"
      items={Scene.all}
      selected={play.scene}
      on.select={go_to(value)}
    >
      view label(scene) { {scene.title} }
    </tabs.Tabs>
    <button class="ghost" aria-label="Start over" on.click={start_over()}>
      <Icon name={icons.undo_2}/><span class="wide-only">"Start over"</span>
    </button>
    <SoundSwitch/>
  </header>
}

fn go_to(scene: Scene) {
  let_go_of_everything()
  play.go_to(scene)
}

fn start_over() {
  let_go_of_everything()
  play.start_over()
}

// Nothing that she's holding carries over, since the next table may not even have the same glasses.
fn let_go_of_everything() {
  pointer.cancel()
  pencil.put_down()
  hands.take_away()
}
