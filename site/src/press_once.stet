// A button that a held Enter presses only once. The browser would click it at every repeat.
pub view PressOnce(children: view(), ...button) {
  <button on.keydown={if event.repeat and event.key == "Enter" { event.prevent_default() }} ...>
    children()
  </button>
}
