import ./stage { Stage }

view Page() {
  <main class="light">
    <header><h1>"The Corkscrew Straw"</h1></header>
    <Stage/>
  </main>
}
