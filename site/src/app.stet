import widgets/toasts
import ./controls { Controls }
import ./keys
import ./stage { Stage }

view Page() {
  <main class="light" on.keydown={keys.press(event)} on.keyup={keys.release(event)}>
    <header><h1>"The Corkscrew Straw"</h1></header>
    <Stage/>
    <Controls/>
    <toasts.ToastList/>
  </main>
}
