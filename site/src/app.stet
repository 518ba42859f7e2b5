import widgets/dialog
import widgets/tooltips
import ./cards { EndCard, StartCard }
import ./controls { Controls }
import ./records
import ./report { Report }
import ./rules/darkness { Darkness }
import ./rules/game { Game }
import ./rules/props
import ./rules/supplies { Splash }
import ./rules/world { World }
import ./sandbox
import ./shift_list { ShiftList }
import ./stage { Stage }
import ./stray_presses
import ./tray { Tray }

// No handler can go round the claims of a tick and of a press to let ink out, bring it in or move
// it.
claim never uses Darkness.new except [World.new]
claim never uses Darkness.spill except [World.advance]
claim never uses Darkness.pour_back except [World.advance, World.press]
claim never uses Darkness.stir except [World.advance, World.press]

// Supplies come only from the two places that pay for them.
claim never uses Splash.new except [World.use_tool]
claim never uses props.add except [World.press]

// The tower is refilled only if the player has agreed to it.
claim before sandbox.start_over() { dialog.confirm returned true }

// Nor is a game that has work to lose left for another.
claim before sandbox.switch_to(_) {
  dialog.confirm returned true or Game.has_work_to_lose returned false
}

// Nothing is saved but by way of a shift's result.
claim never uses Storage.set except [records.add]

view Page() {
  <main class="light" on.mount={stray_presses.listen()} on.keydown={controls.press_key(event)}>
    <Report/>
    <Stage/>
    <Tray/>
    <EndCard/>
    <Controls/>
    <StartCard/>
    <ShiftList/>
    <dialog.ConfirmDialog/>
    <tooltips.Tooltips/>
  </main>
}
