import widgets/toasts
import ./controls { Controls }
import ./keys
import ./stage { Stage }
import ./tally { Tally }

view Page() {
  <main class="light" on.keydown={keys.press(event)} on.keyup={keys.release(event)}>
    <header><h1>"The Corkscrew Straw"</h1></header>
    <div class="toy">
      <Stage/>
      <Controls/>
    </div>
    <aside><Tally/></aside>
    <toasts.ToastList/>
  </main>
}
