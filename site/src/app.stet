import widgets/dialog
import widgets/tooltips
import ./controls { Controls }
import ./report { Report }
import ./stage { Stage }
import ./tray { Tray }

view Page() {
  <main class="light" on.keydown={controls.press_key(event)}>
    <Report/>
    <Stage/>
    <Tray/>
    <Controls/>
    <dialog.ConfirmDialog/>
    <tooltips.Tooltips/>
  </main>
}
