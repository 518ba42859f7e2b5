// The cards that begin and end a shift.
import widgets/dialog
import ./figures
import ./rules/game { Attempt }
import ./rules/goal { Rooms }
import ./rules/hand { Tool }
import ./rules/shift { Shift }
import ./sandbox
import ./shift_list { BestTime }
import ./stray_presses
import ./tray

// Once a card has gone, the next key is meant for the tower. This waits for it to go, since a
// dialog hands the focus back to wherever it came from as it closes.
action focus_tower() {
  skip if running

  await next_draw()
  Window.focus("stage")
}

fn clock_in() {
  sandbox.dismiss_card()
  focus_tower()
}

pub view StartCard() {
  attempt = sandbox.attempt else return

  if attempt.phase != :at_card { return }

  job = attempt.shift

  <dialog.AlertDialog
    key={job}
    class="slip docket"
    aria-label={job.terms.title}
    aria-describedby="briefing"
    on.close={clock_in()}
  >
    <h2>{job.terms.title}</h2>
    <div id="briefing">
      <blockquote>"“{job.terms.briefing}”"</blockquote>
      <p class="signed">"— The supervisor"</p>
      <p>"You have " <b>{figures.clock(job.deadline())}</b> "."</p>
    </div>
    <footer>
      <button class="ghost" on.click={shift_list.open()}>"Other shifts"</button>
      <button
        class="primary"
        autofocus
        on.click={
          stray_presses.guard_against_second(event)
          clock_in()
        }
      >
        "Start the shift"
      </button>
    </footer>
  </dialog.AlertDialog>
}

fn left_undone(attempt: Attempt) -> Text {
  goal = attempt.shift.terms.goal
  match goal {
    :spotless =>
      "{sandbox.tally.in_tower().with_noun("drop was", "drops were")} still in the tower."
    :marked_rooms_unlit if goal.is_met_by(sandbox.game.world.darkness) =>
      "The rooms were right, but only for {figures.time_held(attempt.ticks_held)} of the ten."
    :marked_rooms_unlit => {
      Rooms { marked, marked_unlit, others, others_lit } = goal.count_rooms(sandbox.brightness)
      "{marked_unlit} of {marked} marked rooms were unlit, and {others_lit} of {others} others lit."
    }
  }
}

fn left_over(job: Shift) -> Text {
  amounts = Tool.all.filter_map(tool => {
    :only(left) = sandbox.cupboard.left_of(tool) else return none
    if job.issued(tool) == :only(0) { return none }
    "{tray.label(tool)} {figures.amount(tool, left)}"
  })

  "Left over: {amounts.join(", ")}."
}

fn work_overtime() {
  sandbox.start_overtime()
  focus_tower()
}

// It lies over the tray and isn't a dialog, so that the tower stays in view. The focus goes to the
// card and not to a button, which a last press of Space would set off.
pub view EndCard() {
  attempt = sandbox.attempt else return

  if not attempt.is_over() { return }

  <section
    class="slip result"
    tabindex="-1"
    autofocus
    aria-labelledby="verdict"
    aria-describedby="details"
    on.mount={stray_presses.guard_last_card()}
  >
    <h2 id="verdict">
      match attempt.phase {
        :won => "Won in {figures.time_taken(attempt.ticks)}"
        :finished => "Finished in {figures.time_taken(attempt.ticks)}"
        else => "Out of time"
      }
    </h2>
    <BestTime job={attempt.shift}/>
    <p class="details" id="details">
      if attempt.phase == :lost { {left_undone(attempt)} } else { {left_over(attempt.shift)} }
      if sandbox.shortage is some(line) { " " <span class="shortage">{line}</span> }
    </p>
    <footer>
      if attempt.phase == :lost { <button on.click={work_overtime()}>"Overtime"</button> }
      <button on.click={shift_list.go_to(attempt.shift)}>"Try again"</button>
      <button on.click={shift_list.go_to(attempt.shift.next())}>"Next shift"</button>
      <button on.click={shift_list.go_to(none)}>"Free play"</button>
    </footer>
  </section>
}
