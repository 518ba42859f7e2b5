import ./stage { Stage }

view Page() {
  <main class="light">
    <header class="slip">
      <h1>"Mopping Up " <em>"the Dark"</em></h1>
    </header>
    <Stage/>
  </main>
}
