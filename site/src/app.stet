import ./tray { Tray }
import ./sandbox
import ./stage { Stage }

view Page() {
  <main class="light">
    <header class="slip">
      <h1>"Mopping Up " <em>"the Dark"</em></h1>
      <button on.click={sandbox.set_all_windows(true)}>"Open all"</button>
    </header>
    <Stage/>
    <Tray/>
  </main>
}
