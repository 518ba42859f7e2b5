// The cards that begin and end a shift.
import widgets/dialog
import ./figures
import ./rules/game { Attempt }
import ./rules/hand { Tool }
import ./rules/shift { Shift }
import ./sandbox
import ./shift_list { BestTime }
import ./stray_presses
import ./tray

table briefing(job: Shift) -> Str {
  :bubble_bath  => "Somebody has left the night running in the lobby, and somebody else has painted the windows shut. The skylights still open. Here’s soap. Froth it up and out, and get my tower spotless."
  :last_tuesday => "The top three floors haven’t been touched since last Tuesday, and it has set. Only the skylights open. Take these lamps, burn it off before the crew come up to help, and get my tower spotless."
  :rush_job     => "The tower is full, the owners are on their way, and the crew are all in the lobby having tea. Open the windows. You have water and the glove. I want it spotless, and I want it now."
  :lights_out   => "Spotless, and now three tenants want to sleep. You have Night, wax and bananas. Keep the three rooms with a moon unlit, and the other 24 lit, for ten seconds running. The crew haven’t been told."
}

action clock_in() {
  skip if running

  sandbox.dismiss_card()

  // The dialog hands the focus back as it closes, and the next key is meant for the tower.
  await next_draw()
  Window.focus("stage")
}

pub view StartCard() {
  attempt = sandbox.attempt else return

  if attempt.stage != :at_card { return }

  job = attempt.shift

  <dialog.AlertDialog
    key={job}
    class="slip docket"
    aria-label={job.title}
    aria-describedby="briefing"
    on.close={clock_in()}
  >
    <h2>{job.title}</h2>
    <div id="briefing">
      <blockquote>"“{briefing(job)}”"</blockquote>
      <p class="signed">"— The supervisor"</p>
      <p>"You have " <b>{figures.clock(job.deadline())}</b> "."</p>
    </div>
    <footer>
      <button class="ghost" on.click={shift_list.open()}>"Other shifts"</button>
      <button
        class="primary"
        autofocus
        on.click={
          stray_presses.guard_against_second(event)
          clock_in()
        }
      >
        "Start the shift"
      </button>
    </footer>
  </dialog.AlertDialog>
}

fn left_undone(attempt: Attempt) -> Text {
  if attempt.shift != :lights_out {
    return "{sandbox.tally.in_tower().with_noun("drop was", "drops were")} still in the tower."
  }

  rooms = attempt.shift.rooms_in_order(sandbox.brightness)
  if not attempt.shift.is_met_by(sandbox.game.world.darkness) {
    return "{rooms.marked_unlit} of 3 marked rooms were unlit, and {rooms.others_lit} of 24 others lit."
  }

  "The rooms were right, but only for {figures.time_held(attempt.ticks_held)} of the ten."
}

fn left_over(job: Shift) -> Text {
  amounts = Tool.all.filter_map(tool => {
    :only(left) = sandbox.cupboard.left_of(tool) else return none
    if shift.issued(job, tool) == :only(0) { return none }
    "{tray.label(tool)} {figures.amount(tool, left)}"
  })

  "Left over: {amounts.join(", ")}."
}

action work_overtime() {
  skip if running

  sandbox.start_overtime()
  await next_draw()
  Window.focus("stage")
}

// It lies over the tray and isn't a dialog, so that the tower stays in view. The focus goes to the
// card and not to a button, which a last press of Space would set off.
pub view EndCard() {
  attempt = sandbox.attempt else return

  if not attempt.is_over() { return }

  <section
    class="slip result"
    tabindex="-1"
    autofocus
    aria-labelledby="verdict"
    aria-describedby="details"
    on.mount={stray_presses.guard_last_card()}
  >
    <h2 id="verdict">
      match attempt.stage {
        :won => "Won in {figures.time_taken(attempt.ticks)}"
        :finished => "Finished in {figures.time_taken(attempt.ticks)}"
        else => "Out of time"
      }
    </h2>
    <BestTime job={attempt.shift}/>
    <p class="details" id="details">
      if attempt.stage == :lost { {left_undone(attempt)} } else { {left_over(attempt.shift)} }
      if sandbox.shortage is some(lack) { " " <span class="shortage">{lack.line}</span> }
    </p>
    <footer>
      if attempt.stage == :lost { <button on.click={work_overtime()}>"Overtime"</button> }
      <button on.click={shift_list.go_to(attempt.shift)}>"Try again"</button>
      <button on.click={shift_list.go_to(attempt.shift.next())}>"Next shift"</button>
      <button on.click={shift_list.go_to(none)}>"Free play"</button>
    </footer>
  </section>
}
